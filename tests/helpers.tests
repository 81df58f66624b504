import sliders { Board, Policy, Slider }
import tasks

pub fn slider(name: Str, amount: Int, min: Int = 0, max: Int? = none, step: Int = 1) -> Slider {
  Slider { name, amount, min, max, step }
}

pub fn locked(take inner: Slider) -> Slider { Slider { ..inner, is_locked: true } }

pub fn group(name: Str, take members: List<Slider>, policy: Policy = :next_neighbor) -> Slider {
  Slider { name, amount: members.sum(member => member.amount), policy, members }
}

pub fn board_of(take members: List<Slider>, policy: Policy = :next_neighbor) -> Board {
  Board.new(group("all", members, policy))
}

pub fn budget() -> Board {
  members: List<Slider> = [
    locked(slider("rent", 400)),
    slider("food", 300, min: 150),
    slider("fun", 100),
    slider("savings", 200, step: 50),
  ]
  Board.new(group("budget", members, :proportional))
}

// Two sliders that move in tens, and can't rise far.
pub fn tens() -> Board {
  board_of([slider("a", 50, max: 70, step: 10), slider("b", 50, max: 60, step: 10)], :proportional)
}

// Every amount but the whole's, in the order that the sliders were written.
pub fn amounts(board: Board) -> List<Int> { board.amounts().values()[1..] }

// Fails the test if the work takes a tenth of a second, or 100 MB. A test counts that time in steps
// of work, so it's the same on any machine.
pub fn quickly<E: Copy>(work: concurrent fn() fails E) {
  tasks.isolated(limits: tasks.Limits { cpu: :total(100ms), memory: 100_000_000 }, work)
}
