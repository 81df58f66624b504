// What makes a caller's description of its sliders wrong.

import ./build { fits_nodes, is_copy_of, nodes_of }
import ./description { Slider }
import ./nodes {
  Id, Node, find_unbalanced, has_unique_names, is_balanced, is_in_order, is_tree, whole_id,
}

// Each case holds the name of the slider that's at fault.
pub type SetupError =
  | duplicate_name(Text)
  | negative_minimum(Text)
  | step_below_one(Text)
  | outside_limits(Text)
  | wrong_total(Text)

pub SetupError is Shown {
  fn text(self) -> Text {
    match self {
      :duplicate_name(name) => "more than one slider is named {name}"
      :negative_minimum(name) => "the minimum of {name} is negative"
      :step_below_one(name) => "the step of {name} is less than 1"
      :outside_limits(name) => "the amount of {name} is outside its limits"
      :wrong_total(name) => "the members of {name} don't add up to its amount"
    }
  }
}

// Returns the nodes of a slider and all that it contains, if nothing is wrong with them. Each check
// covers every slider before the next begins, and names the first at fault in the order written.
pub fn checked_nodes(whole: Slider) -> List<Node> fails SetupError {
  claim if succeeds {
    is_tree(result)
      and is_in_order(result)
      and is_copy_of(result, whole_id, whole)
      and has_unique_names(result)
      and is_balanced(result, result.map(node => node.origin))
  }

  check_settings(whole)
  nodes = nodes_of(whole)
  if find_repeated_name(nodes) is some(id) { fail :duplicate_name(nodes[id].name) }

  // Each amount is within its limits and on a step by now, so only a total can be out of balance.
  amounts = nodes.map(node => node.origin)
  if find_unbalanced(nodes, amounts) is some(id) { fail :wrong_total(nodes[id].name) }
  nodes
}

fn check_settings(slider: Slider) fails SetupError {
  claim if succeeds { fits_nodes(slider) }

  Slider { name, amount, .. } = slider
  if slider.min < 0 { fail :negative_minimum(name) }
  if slider.step < 1 { fail :step_below_one(name) }
  if amount < slider.min or (slider.max is some(most) and amount > most) {
    fail :outside_limits(name)
  }

  for member in slider.members { check_settings(member) }
}

// The first slider that has the name of an earlier one.
fn find_repeated_name(nodes: [Node]) -> Id? {
  claim if result is some(id) { id < nodes.size } else { has_unique_names(nodes) }

  var names = Set<Str>()
  for id, node in nodes {
    if names.has(node.name) { return id }
    names.add(node.name)
  }

  none
}
