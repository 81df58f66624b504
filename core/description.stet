// How a caller describes its sliders. setup.stet says what makes a description wrong.

// Who gives way in a group, both when a member is moved and when the group's own total changes.
pub type Policy =
  // All of them, in proportion to their amounts.
  | proportional
  // Those after the slider that's moved, and then those before it, nearest first.
  | next_neighbor
  // The one that was touched longest ago, and then the next longest.
  | least_recent

// One slider. If it has members it's a group, and its amount is the total that they share.
pub data Slider {
  // No two sliders may have the same name, even in different groups.
  name: Text,
  amount: Int,
  min: Int = 0,
  max: Int? = none,
  // The amount only ever changes by multiples of this.
  step: Int = 1,
  is_locked: Bool = false,
  policy: Policy = :proportional,
  members: List<Slider> = [],
}
