// Lemmas about windows that repeat.

part of patterns

proof fn mirrors(window: Window, total: Distance, start: Distance) {
  require start == (total - window.start - window.width).floor_mod(window.period)
  claim every n: Int {
    (floor_remainder(n - start, window.period) <= window.width) == window.has(total - n)
  } by {
    (ours, theirs) = (
      floor_remainder(n - start, window.period),
      floor_remainder(total - n - window.start, window.period),
    )
    divides_sum(window.period, n - start - ours, total - n - window.start - theirs)
  }
}

// A whole number of periods makes no difference to windows whose own periods divide that.
proof fn repeats(windows: [Window], period: Step, a: Int, b: Int) {
  require divides(period, a - b), every window in windows { divides(window.period, period) }
  claim is_in_all(windows, a) == is_in_all(windows, b)

  prove every window in windows { window.has(a) == window.has(b) } by {
    remainders_repeat(a - window.start, b - window.start, window.period, period)
  }
}

proof fn jumps(windows: [Window], at: Size, from: Int, first: Int, offset: Int) {
  require are_trimmed(windows), at < windows.size, is_first(windows[..at], from, first)

  spec window = windows[at]
  spec next = if offset > window.width { first + window.period - offset } else { first }

  require offset == (first - window.start).floor_mod(window.period)

  claim is_first(windows[..at + 1], from, next)

  if offset > window.width { repeats(windows[..at], window.period, next, window.start) }
}

// No number in all the earlier windows comes sooner in a period of this one than the first does.
proof fn trims(done: [Window], window: Window, first: Int) {
  require is_first(done, window.start, first),
    every each in done { divides(each.period, window.period) }

  spec wait = first - window.start
  spec start = first % window.period

  claim is_in_all(done, start)
  claim every n: Int {
    if is_in_all(done, n) {
      floor_remainder(n - window.start, window.period)
        == floor_remainder(n - start, window.period) + wait
    }
  } by {
    offset = floor_remainder(n - window.start, window.period)
    repeats(done, window.period, n, window.start + offset)
    divides_sum(window.period, n - window.start - offset, first - start)
  }

  repeats(done, window.period, first, start)
}
