// A monthly budget. One slider is dragged as far as it will go, and back to where it began.

import sliders { Board, Reading, Slider }

const total = 2000
const bar_width = 40

fn budget() -> Board {
  living = Slider {
    name: "living",
    amount: 600,
    members: [
      Slider { name: "food", amount: 400, min: 250, step: 10 },
      Slider { name: "transport", amount: 200, step: 25 },
    ],
  }

  Board.new(Slider {
    name: "budget",
    amount: total,
    members: [
      Slider { name: "rent", amount: 800, is_locked: true },
      living,
      Slider { name: "fun", amount: 300, max: 500 },
      Slider { name: "savings", amount: 300, step: 50 },
    ],
  })
}

// Draws the amount as a knob, on a track that's solid where the slider can go.
fn bar(reading: Reading) -> Text {
  var cells = List<Str>.filled(bar_width + 1, "·")
  for cell in cell_of(reading.lowest.amount)..=cell_of(reading.highest.amount) { cells[cell] = "━" }
  cells[cell_of(reading.amount)] = "●"
  cells.join("")
}

fn cell_of(amount: Int) -> Int { amount * bar_width / total }

fn show(title: Str, board: Board) {
  Console.print(title)
  for reading in board.readings() {
    group = reading.group else continue
    label = if group == "budget" { "  {reading.name}" } else { "    {reading.name}" }
    Console.print("{label.pad_end(14)}{"{reading.amount}".pad_start(4)}  {bar(reading)}")
  }
}

fn main() {
  var board = budget()
  show("At the start", board)

  board.begin_drag("savings")
  for target in [590, 2000, 300] {
    board.drag_to(target)
    show("\nSavings dragged to {target}", board)

    highest = board.reading("savings").highest
    if target > highest.amount {
      for blocker in highest.blockers { Console.print("  Stopped: {blocker}") }
    }
  }

  board.end_drag()
}
