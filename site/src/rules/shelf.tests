import random
import ./grid { Plot }
import ./helpers { fresh_game, hamlet, plot }
import ./plan { Range, exactly }

type Step = set(Plot, Range) | start_over | undo | redo

fn played(town: TownId, steps: [Step]) -> History {
  var history = History(fresh_game(town))
  for step in steps {
    var next = history.current()
    match step {
      :set(at, range) => next.set(at, range)
      :start_over => next = Game(next.puzzle)
      :undo => _ = history.undo()
      :redo => _ = history.redo()
    }

    if step is not (:undo | :redo) { history.record(next) }
  }

  history
}

// The clock has stopped, so the turns alone keep the order.
fn with_moves(shelf: Shelf, town: TownId, history: History) -> Shelf {
  var own = OwnLines()
  own.add(town, history, shelf, 50)
  shelf.with_line(own.lines[0])
}

// A1 is 4, and B1 was 5 until that was undone.
fn short_history() -> History {
  played(hamlet(1), [:set(plot("A1"), exactly(4)), :set(plot("B1"), exactly(5)), :undo])
}

const short_line = `hamlet-1 {"start":[{"low":1,"high":5},{"low":1,"high":5},{"low":1,"high":1},`
  + `{"low":1,"high":5},{"low":5,"high":5},{"low":1,"high":5},`
  + `{"low":1,"high":5},{"low":1,"high":5},{"low":1,"high":5}],`
  + `"moves":[[[0,4,4]],[[1,5,5]]],"at":1}`

test "moves are saved in this form, and are read with or without their turn" {
  expect with_moves(Shelf.read(""), hamlet(1), short_history()).text == "{short_line} 50"
  expect Shelf.read(short_line + each("", " 50")).history_of(hamlet(1), short_history().current())
    == short_history()
}

test "any history comes back as it was saved" (steps: List<Step>) {
  town = TownId { level: :village, number: 1 }
  history = played(town, [Step.set(plot("A1"), exactly(2))] + steps)
  found = with_moves(Shelf.read(short_line), town, history).history_of(town, history.current())
  expect found.games.map(it => it.ranges()) == history.games.map(it => it.ranges())
  expect found.at == history.at
}

test "moves that make no sense, or lead to another plan, are dropped" {
  (sound, damaged) = each(
    ("[0,4,4]", "[0,3,3]"),
    (`"at":1`, `"at":2`),
    (`"at":1`, `"at":3`),
    (`"at":1}`, `"at":1`),
    ("[1,5,5]", "[9,5,5]"),
    ("[1,5,5]", "[1,5,4]"),
    ("[1,5,5]", "[1,6,6]"),
    ("[1,5,5]", "[2,5,5]"),
    (`,{"low":1,"high":5}]`, "]"),
  )

  game = short_history().current()
  expect Shelf.read(short_line.replace(sound, damaged)).history_of(hamlet(1), game) == History(game)
}

fn towns_kept(shelf: Shelf) -> List<Int> {
  game = short_history().current()
  List.filled_by(30, it => Int(it) + 1).filter(it => shelf.history_of(hamlet(it), game).can_undo())
}

test "the 20 towns that were moved in last are kept" (choices: List<u8>) {
  history = short_history()
  var shelf = Shelf.read(""), latest = List<Int>()
  for number in List.filled_by(19, it => Int(it) + 1) + choices.map(it => Int(it) % 30 + 1) {
    shelf = with_moves(shelf, hamlet(number), history)
    latest = [number] + latest.filter(it => it != number)
  }

  latest.truncate(20)
  expect towns_kept(shelf) == latest.sorted()
}

test "damage to one town's line costs no other town its moves" (noise: Text) {
  scrap = each(noise, "hamlet-7", "hamlet-8 7", "hamlet-99")
  history = short_history()
  var shelf = Shelf.read("")
  for number in 1..=20 { shelf = with_moves(shelf, hamlet(number), history) }
  shelf = Shelf.read(shelf.text.replace("hamlet-7 ", "hamlet-7 oops\n{scrap}\n"))
  expect towns_kept(with_moves(shelf, hamlet(9), history)).size == 19
}

test "in whatever order the lines arrive, the latest 20 are kept, and then none is lacking" (
  seed: u32,
) {
  (journal, plan) = (Journal(short_history()), short_history().current().ranges())
  var lines = List<Line>(), progress = Progress {}, shelf = Shelf.read(""), rng = random.new(seed)
  for number in 1..=30 {
    progress.record(hamlet(number), plan, false)
    lines.push(Line(hamlet(number), journal, [], number))
  }

  rng.shuffle(edit lines)
  for line in lines {
    if shelf.lacks(line, progress) { shelf = shelf.with_line(line) }
  }

  expect towns_kept(shelf) == List.filled_by(20, it => Int(it) + 11)
  expect not lines.any(it => shelf.lacks(it, progress))
}
