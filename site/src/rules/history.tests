import ./generator { generate }
import ./helpers { plot }
import ./level { TownId }
import ./plan { exactly }

// Its answer is 451 154 532, where C1 and B2 are given.
fn first_hamlet() -> History {
  History(Game(generate(TownId { level: :hamlet, number: 1 })))
}

// Settles some towers, as in "A1=4 B1=5".
fn build(edit history: History, towers: Str) {
  for tower in towers.words() {
    var next = history.current()
    next.set(plot(tower), exactly(tower[3] - '0'))
    history.record(next)
  }
}

fn top_row(history: History) -> Text {
  history.current().ranges()[..3].map(it => it.label()).join(" ")
}

test "a move takes the place of those that were undone" {
  var history = first_hamlet()
  build(edit history, "A1=2 B1=3 A1=4")
  expect history.undo() and history.undo() and top_row(history) == "2 1–5 1"
  expect history.redo() and top_row(history) == "2 3 1"
  build(edit history, "B1=5")
  expect not history.redo() and top_row(history) == "2 5 1"
  expect history.undo() and top_row(history) == "2 3 1"
}

test "the latest 1,000 moves can be undone and redone" {
  var history = first_hamlet()
  build(edit history, "B1=2 B1=3 " + "A1=2 A1=4 ".repeat(500))
  for _ in 0..1000 { expect history.undo() }
  expect not history.undo() and top_row(history) == "1–5 3 1"
  for _ in 0..1000 { expect history.redo() }
  expect not history.redo() and top_row(history) == "4 3 1"
}
