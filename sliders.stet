// Nested groups of sliders that share one total. When one is moved, the others in its group give
// way, within their locks, limits and steps.

pub module

import ./core/rebalance { moved }
import ./core/setup
import ./core/tree { Id, Tree }

pub type Slider = setup.Slider
pub type Policy = setup.Policy
pub type SetupError = setup.SetupError

// A call that fails with one of these has changed nothing.
pub type UsageError = | unknown_slider(Text)

pub UsageError is Shown {
  fn text(self) -> Text {
    match self {
      :unknown_slider(name) => "no slider is named {name}"
    }
  }
}

// A set of sliders and their present amounts.
pub type Board { tree: Tree }

// The outermost slider is the whole. Its amount is the fixed total that its members share.
pub fn Board.new(whole: Slider) -> Board fails SetupError { Board { tree: Tree.new(whole) } }

pub fn Board.amount(self, name: Str) -> Int fails UsageError { @tree.amounts[@id_of(name)] }

// Returns every amount by its slider's name, in the order that the sliders were written.
pub fn Board.amounts(self) -> Map<Text, Int> {
  var amounts = Map<Text, Int>()
  for id, node in @tree.nodes { amounts[node.name] = @tree.amounts[id] }
  amounts
}

// A typed edit. Moves the slider to the reachable amount that's nearest the target, and returns
// that.
pub fn Board.set(edit self, name: Str, target: Int) -> ignorable Int fails UsageError {
  id = @id_of(name)
  @tree = moved(@tree, id, target)
  @tree.amounts[id]
}

fn Board.id_of(self, name: Str) -> Id fails UsageError {
  @tree.find(name) else fail :unknown_slider(name)
}
