// The one maker of random boards. A test says in a Recipe what kind it needs.

import random
import sliders { Policy, Slider }

type Percent = Int where 0 <= it <= 100

// At the largest scale, a board of eight sliders can only just fit in an Int.
pub type Scale = Int where 1 <= it <= 109_802_048_057_794_950

// How large a slider's amount is, and how far that is from each of its limits.
pub type Sizes =
  // From 0 to 12 times this scale. With so few values, ties are common.
  | up_to_twelve(Int)
  // Zero, a little, exactly 100 or up to 300.
  | everyday
  // A few of the slider's steps or very many, and perhaps a little more.
  | many_steps

pub data Recipe {
  // How many sliders there are, counting the whole and the groups.
  count: Int,
  sizes: Sizes = :up_to_twelve(1),
  // A step that's listed twice is twice as likely.
  steps: List<Int> = [1, 1, 1, 1, 1, 2, 2, 3, 3, 4, 5, 6, 7],
  policies: List<Policy> = copy Policy.all,
  // How often a member is itself a group.
  groups: Percent = 25,
  // How often a plain slider, or a group, takes one of the steps. The rest have a step of 1.
  stepped_sliders: Percent = 100,
  stepped_groups: Percent = 100,
  // How often a slider has a minimum, and likewise a maximum.
  limits: Percent = 20,
  locks: Percent = 8,
}

// Few steps and limits, so that most sliders have room to move.
pub fn roomy(count: Int) -> Recipe { Recipe { count, stepped_sliders: 33, stepped_groups: 33 } }

// Many steps and limits, so that sliders are often stuck fast.
pub fn cramped(count: Int) -> Recipe { Recipe { count, limits: 60 } }

// The sliders are named by numbers that count up from the first, in the order that they're written.
pub fn any_board(edit rng: random.Rng, recipe: Recipe, first: Int = 0) -> Slider {
  any_slider(edit rng, recipe, first, first + recipe.count)
}

// The slider with this number, which contains all the later ones up to the end.
fn any_slider(edit rng: random.Rng, recipe: Recipe, number: Int, end: Int) -> Slider {
  var members = List<Slider>(), next = number + 1
  while next < end {
    is_group = next + 1 < end and happens(edit rng, recipe.groups)
    count = if is_group { 2 + rng.below(end - next - 1) } else { 1 }
    members.push(any_slider(edit rng, recipe, next, next + count))
    next += count
  }

  step = recipe.steps[rng.below(recipe.steps.size)]
  own = any_size(edit rng, recipe.sizes, step)
  below = any_size(edit rng, recipe.sizes, step)
  above = any_size(edit rng, recipe.sizes, step)
  amount = if members.is_empty() { own } else { members.sum(member => member.amount) }
  stepped = if members.is_empty() { recipe.stepped_sliders } else { recipe.stepped_groups }
  Slider {
    name: "{number}",
    amount,
    min: if happens(edit rng, recipe.limits) { max(amount - below, 0) } else { 0 },
    max: if happens(edit rng, recipe.limits) { amount.saturating_add(above) } else { none },
    step: if happens(edit rng, stepped) { step } else { 1 },
    is_locked: happens(edit rng, recipe.locks),
    policy: recipe.policies[rng.below(recipe.policies.size)],
    members,
  }
}

fn happens(edit rng: random.Rng, chance: Percent) -> Bool { rng.below(100) < chance }

pub fn any_size(edit rng: random.Rng, sizes: Sizes, step: Int) -> Int {
  match sizes {
    :up_to_twelve(scale) => {
      // Bugs gather at the ends, so those are likelier.
      scale * if happens(edit rng, 20) { [0, 1, 12][rng.below(3)] } else { rng.below(13) }
    }
    :everyday => [0, rng.below(15), 100, rng.below(300), rng.below(300)][rng.below(5)]
    :many_steps => {
      count = rng.below(1 << rng.below(if happens(edit rng, 50) { 4 } else { 30 }))
      min(count, (1 << 56) / step) * step + if happens(edit rng, 33) { rng.below(step) } else { 0 }
    }
  }
}

// The step 1, and a dozen others of up to the most.
pub fn any_steps(edit rng: random.Rng, most: Int) -> List<Int> {
  List.filled_by(13, at => if at == 0 { 1 } else { 1 + rng.below(most) })
}
