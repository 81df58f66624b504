// What a caller supplies to describe its sliders, and the ways in which that can be wrong.

// Who gives way in a group, both when a member is moved and when the group's own total changes.
pub type Policy =
  // All of them, in proportion to their amounts.
  | proportional
  // Those after the slider that's moved, and then those before it, nearest first.
  | next_neighbor
  // The one that was touched longest ago, and then the next longest.
  | least_recent

// One slider. If it has members it's a group, and its amount is the total that they share.
pub data Slider {
  // No two sliders may have the same name, even in different groups.
  name: Text,
  amount: Int,
  min: Int = 0,
  max: Int? = none,
  // The amount only ever changes by multiples of this.
  step: Int = 1,
  is_locked: Bool = false,
  policy: Policy = :proportional,
  members: List<Slider> = [],
}

// Each case holds the name of the slider that's at fault.
pub type SetupError =
  | duplicate_name(Text)
  | negative_minimum(Text)
  | step_below_one(Text)
  | outside_limits(Text)
  | wrong_total(Text)

pub SetupError is Shown {
  fn text(self) -> Text {
    match self {
      :duplicate_name(name) => "more than one slider is named {name}"
      :negative_minimum(name) => "the minimum of {name} is negative"
      :step_below_one(name) => "the step of {name} is less than 1"
      :outside_limits(name) => "the amount of {name} is outside its limits"
      :wrong_total(name) => "the members of {name} don't add up to its amount"
    }
  }
}
