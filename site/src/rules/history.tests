import ./helpers { fresh_game, hamlet, plot }
import ./plan { exactly }

// Settles some towers, as in "A1=4 B1=5".
fn build(edit history: History, towers: Str) {
  for tower in towers.words() {
    var next = history.current()
    next.set(plot(tower), exactly(tower[3] - '0'))
    history.record(next)
  }
}

fn top_row(history: History) -> Text {
  history.current().ranges()[..3].map(it => it.label()).join(" ")
}

test "a move takes the place of those that were undone" {
  var history = History(fresh_game(hamlet(1)))
  build(edit history, "A1=2 B1=3 A1=4")
  expect history.undo() and history.undo() and top_row(history) == "2 1–5 1"
  expect history.redo() and top_row(history) == "2 3 1"
  build(edit history, "B1=5")
  expect not history.redo() and top_row(history) == "2 5 1"
  expect history.undo() and top_row(history) == "2 3 1"
}

test "the latest 1,000 moves can be undone and redone" {
  var history = History(fresh_game(hamlet(1)))
  build(edit history, "B1=2 B1=3 " + "A1=2 A1=4 ".repeat(500))
  for _ in 0..1000 { expect history.undo() }
  expect not history.undo() and top_row(history) == "1–5 3 1"
  for _ in 0..1000 { expect history.redo() }
  expect not history.redo() and top_row(history) == "4 3 1"
}

test "going back stops at the latest sound plan, and names the move that left it" {
  (towers, count, row, slip) = each(
    ("A1=2 A1=4 B1=5 A2=2", 1, "4 5 1", "A2"),
    ("A1=2 B1=3 A1=4", 3, "1–5 1–5 1", "A1"),
    ("B1=5 C3=1 A1=2 C3=2", 3, "1–5 5 1", "C3"),
  )

  var history = History(fresh_game(hamlet(1)))
  build(edit history, towers)
  before = history
  expect history.moves_astray() == count
  expect history.go_back()?.plot == plot(slip) and top_row(history) == row
  expect history.moves_astray() == 0 and history.go_back() is none
  for _ in 0..count { expect history.redo() }
  expect history == before
}

test "going back doesn't look among the moves that were undone" {
  var history = History(fresh_game(hamlet(1)))
  build(edit history, "A1=2")
  history = History(history.current())
  build(edit history, "B1=5 A1=4")
  expect history.undo() and history.moves_astray() is none
  expect history.go_back() is none and top_row(history) == "2 5 1"
}
