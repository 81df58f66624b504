import sliders { Slider, Stop }
import ./helpers { board_of, group, locked, slider }

fn told(stop: Stop) -> Text {
  "{stop.amount}: {stop.blockers.map(blocker => "{blocker}").join(", ")}"
}

fn highest(take members: List<Slider>) -> Text { told(board_of(members).reading("a").highest) }
fn lowest(take members: List<Slider>) -> Text { told(board_of(members).reading("a").lowest) }

test "a slider's own limit or lock" {
  expect highest([slider("a", 5, max: 7), slider("b", 5, min: 1)]) == "7: a can't go above 7"
  expect lowest([slider("a", 5, min: 2), slider("b", 5)]) == "2: a can't go below 2"
  expect lowest([slider("a", 5), slider("b", 5)]) == "0: a can't go below 0"
  expect lowest([locked(slider("a", 5)), slider("b", 5)]) == "5: a is locked"
}

test "the others have no more to give, or no more room" {
  members: List<Slider> = [
    slider("a", 5),
    locked(slider("b", 5)),
    slider("c", 5, 2, 6),
    slider("d", 5, 0, 5),
  ]
  expect highest(members) == "13: b is locked, c can't go below 2, all has to add up to 20"
  expect lowest(members)
    == "4: b is locked, c can't go above 6, d can't go above 5, all has to add up to 20"
}

test "both sides are named when they stop it at the same place" {
  expect highest([slider("a", 5, max: 7), slider("b", 5, min: 3)])
    == "7: a can't go above 7, b can't go below 3, all has to add up to 10"
}

test "a lock doesn't hide what would stop the slider there anyway" {
  expect highest([locked(slider("a", 5, max: 5)), slider("b", 5)])
    == "5: a is locked, a can't go above 5"
  expect highest([slider("a", 5), locked(group("g", [slider("b", 5, min: 5)]))])
    == "5: g is locked, b can't go below 5, all has to add up to 10"
}

test "a slider's own minimum of zero is named first, and any other minimum after its lock" {
  expect lowest([locked(slider("a", 3, step: 5)), slider("b", 5)])
    == "3: a can't go below 0, a is locked, a moves in steps of 5"
  expect lowest([locked(slider("a", 3, min: 1, step: 5)), slider("b", 5)])
    == "3: a is locked, a can't go below 1, a moves in steps of 5"
}

test "a group's limit and its members' are both named if they end on the same step" {
  stepped = Slider { ..group("a", [slider("b", 0, max: 13)]), max: 12, step: 5 }
  expect highest([stepped, slider("c", 20)])
    == "10: a can't go above 12, a moves in steps of 5, b can't go above 13"
}

test "the cause may be deep inside another group, unless that group's own limit is tighter" {
  other = group("g", [group("h", [locked(slider("b", 3)), slider("c", 4, min: 1)])])
  expect highest([slider("a", 3), other])
    == "6: b is locked, c can't go below 1, all has to add up to 10"
  expect highest([slider("a", 3), Slider { ..other, min: 5 }])
    == "5: g can't go below 5, all has to add up to 10"
}

test "a step is named only if it leaves room unused" {
  expect highest([slider("a", 0, max: 10, step: 5), slider("b", 20)]) == "10: a can't go above 10"
  expect highest([slider("a", 0, max: 12, step: 5), slider("b", 20)])
    == "10: a can't go above 12, a moves in steps of 5"
}

test "a step that fits on neither side is named once" {
  expect highest([slider("a", 0, max: 12, step: 5), slider("b", 13)])
    == "10: a can't go above 12, a moves in steps of 5, all has to add up to 13"
}

test "steps that don't add up are named, with the lock that could have filled the gap" {
  expect highest([slider("a", 0, max: 7), slider("b", 50, min: 5, step: 5), locked(slider("c", 9))])
    == "5: b moves in steps of 5, c is locked, a can't go above 7"
}

test "the whole never moves" {
  whole = board_of([slider("a", 5)]).reading("all")
  expect told(whole.lowest) == "5: all has to add up to 5" and whole.highest == whole.lowest
}
