// What a caller supplies to describe its sliders, and the ways in which that can be wrong.

// Each case holds the name of the slider that's at fault.
pub type SetupError =
  | duplicate_name(Text)
  | negative_minimum(Text)
  | step_below_one(Text)
  | outside_limits(Text)
  | wrong_total(Text)

pub SetupError is Shown {
  fn text(self) -> Text {
    match self {
      :duplicate_name(name) => "more than one slider is named {name}"
      :negative_minimum(name) => "the minimum of {name} is negative"
      :step_below_one(name) => "the step of {name} is less than 1"
      :outside_limits(name) => "the amount of {name} is outside its limits"
      :wrong_total(name) => "the members of {name} don't add up to its amount"
    }
  }
}
