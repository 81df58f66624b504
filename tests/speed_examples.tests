// That calls are quick on particular small boards with large round steps, which once took minutes.

import sliders { Board, Slider }
import ./helpers { amounts, board_of, group, quickly, slider }

const mib = 1_048_576
const gib = 1_073_741_824

fn small_disk(most_log: Int) -> List<Slider> {
  [slider("data", 100 * gib, step: gib), slider("log", 100 * mib, max: most_log)]
}

fn highest_total_of(members: [Slider]) -> Int {
  board_of(members, :proportional).highest_total().amount
}

test "the highest total of a small disk" {
  quickly(() => {
    expect highest_total_of(small_disk(500 * mib)) == 9_223_372_036_305_321_984
    expect highest_total_of(small_disk(200 * mib)) == 9_223_372_035_990_749_184
  })
}

test "a slider with no step or limit fills a small disk's gaps, wherever it's written" {
  var members = small_disk(500 * mib)
  members.insert(each(0, 2), slider("spare", gib))
  quickly(() => { expect highest_total_of(members) == Int.max_value() })
}

fn department(name: Str, petty: Int, most_petty: Int? = none) -> Slider {
  projects = slider("{name} projects", 10_000_000_000, step: 100_000)
  group(name, [projects, slider("{name} petty", petty, max: most_petty)], :proportional)
}

fn departments(min: Int) -> Board {
  (a, b) = (Slider { ..department("a", 60_000), min }, Slider { ..department("b", 50_000), min })
  board_of([a, b, slider("reserve", 10_000_000_000)], :proportional)
}

// The projects and petty cash of a, and then those of b.
fn accounts(board: Board) -> List<Int> {
  ["a projects", "a petty", "b projects", "b petty"].map(name => board.amount(name))
}

test "a small edit beside departments with minimums" {
  quickly(() => {
    var board = departments(1_000_000_000)
    expect board.set("reserve", 10_000_100_000) == 10_000_100_000
    expect accounts(board) == [10_000_000_000, 10_000, 10_000_000_000, 0]
  })
}

test "the ranges of departments with minimums" {
  quickly(() => {
    readings = Map.of(departments(1_000_000_000).readings(), each => (each.name, each))
    reserve = readings["reserve"]
    expect reserve.lowest.amount == 0 and reserve.highest.amount == 28_000_110_000
    for name in ["a", "b"] {
      expect reserve.highest.blockers.has(:minimum(name, 1_000_000_000))
      expect readings[name].lowest.amount == 1_000_000_000
      expect readings[name].highest.amount == 29_000_110_000
    }
  })
}

test "a large edit beside departments without minimums" {
  quickly(() => {
    var board = departments(0)
    expect board.set("reserve", 20_000_000_000) == 20_000_000_000
    expect accounts(board) == [5_000_000_000, 60_000, 5_000_000_000, 50_000]
  })
}

test "the highest total of capped departments" {
  quickly(() => {
    members = [department("a", 20_000, 60_000), department("b", 20_000, 50_000)]
    expect highest_total_of(members.map(each => Slider { ..each, max: 100_000_000_000 }))
      == 199_999_910_000
  })
}

fn large_disk() -> List<Slider> {
  [
    slider("swap", 200 * mib, step: 4096),
    slider("media", 500 * mib, step: mib),
    slider("header", 512),
    slider("data", 9 * gib, step: gib),
    slider("logs", mib, step: 4096),
  ]
}

test "the total of a large disk, in each order of its sliders" {
  var left = large_disk()
  members = [each(0..5), each(0..4), each(0..3), each(0..2), 0].map(at => left.remove(at))
  quickly(() => {
    var board = board_of(members, :proportional)
    expect board.lowest_total().amount == 0 and board.highest_total().amount == Int.max_value()
    expect board.set_total(5 * gib) == 5 * gib
    expect amounts(board) == members.map(member => if member.name == "data" { 5 * gib } else { 0 })
  })
}

test "an edit that a large disk has no room for" {
  quickly(() => {
    var board = board_of(large_disk(), :proportional)
    expect board.set("data", 10 * gib) == 9 * gib
    expect amounts(board) == [200 * mib, 500 * mib, 512, 9 * gib, mib]
  })
}

test "adding to a large disk" {
  quickly(() => {
    var board = board_of(large_disk(), :proportional)
    board.add("all", slider("new", gib))
    expect amounts(board) == [200 * mib, 500 * mib, 512, 8 * gib, mib, gib]
  })
}
