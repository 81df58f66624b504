// A plain model of where sliders can go. It lists each possible distance one by one, and calls none
// of the package's code.

import sliders { Slider }

pub fn flattened(slider: Slider) -> List<Slider> { [slider] + slider.members.flat_map(flattened) }

pub fn change_all(edit slider: Slider, change: fn(edit Slider)) {
  change(edit slider)
  for edit member in slider.members { change_all(edit member, change) }
}

pub fn named(whole: Slider, name: Str) -> Slider {
  flattened(whole).first_where(slider => slider.name == name) else panic("the name exists")
}

pub fn group_of(whole: Slider, name: Str) -> Slider? {
  flattened(whole).first_where(group => group.members.any(member => member.name == name))
}

pub fn others_of(whole: Slider, name: Str) -> List<Slider> {
  group = group_of(whole, name) else return []
  group.members.filter(member => member.name != name)
}

pub fn allows(slider: Slider, amount: Int) -> Bool {
  if slider.is_locked { return amount == slider.amount }
  slider.min <= amount <= (slider.max else amount) and (amount - slider.amount) % slider.step == 0
}

// Every distance, up to the most, that some sliders can move between them. The sign says which way.
pub fn distances(sliders: [Slider], sign: Int, most: Int) -> Set<Int> {
  var sums = Set.of([0])
  for slider in sliders {
    inner = distances(slider.members, sign, most)
    var next = Set<Int>()
    for distance in 0..=most {
      if not allows(slider, slider.amount + sign * distance) { continue }
      if not slider.members.is_empty() and not inner.has(distance) { continue }
      for sum in sums {
        if sum + distance <= most { next.add(sum + distance) }
      }
    }

    sums = next
  }

  sums
}

// Every amount that a slider can be moved to, in rising order.
pub fn reachable(whole: Slider, name: Str) -> List<Int> {
  slider = named(whole, name)
  [-1, 1]
    .flat_map(sign => {
      others = distances(others_of(whole, name), -sign, whole.amount)
      both = distances([slider], sign, whole.amount).intersection(others)
      both.map(distance => slider.amount + sign * distance)
    })
    .sorted()
}

// Every amount that the total can be changed to, in rising order, if it rises by at most so much.
pub fn reachable_totals(whole: Slider, most: Int) -> List<Int> {
  lower = distances([whole], -1, whole.amount).map(distance => whole.amount - distance)
  (lower + distances([whole], 1, most).map(distance => whole.amount + distance)).sorted()
}
