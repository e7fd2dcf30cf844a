// The towns' journals as they're stored, for Undo and Redo. They're apart from the plans, so that
// damage to one costs no plan.
import json
import ./game { Game }
import ./history { History }
import ./journal { Journal }
import ./level { TownId }
import ./progress { Progress }

const kept_towns = 20

// A later move has a higher turn.
type Turn = Size where it > 0

// One town's moves, written as in `hamlet-1 {"start":…} 1803891600000`. A damaged line may name no
// town, and an older one has no turn. Either is stored again just as it was found.
type Line { text: Text, town: TownId?, journal_text: Text, turn: Turn? }

fn Line.read(text: Str) -> Line {
  (slug, after_slug) = text.cut(' ')
  (rest, turn) = (after_slug else "", last_word_as_turn(text))
  journal_text = if turn is none { rest } else { rest.cut_last(' ').0 }
  Line { text, town: TownId.from_slug(slug), journal_text, turn }
}

fn last_word_as_turn(text: Str) -> Turn? { Turn.of(try text.cut_last(' ').1?.to_int()) }

// The turn goes by the clock, unless that would put it before a line that's known.
fn Line.new(town: TownId, journal: Journal, known_turns: [Turn], now_ms: Int) -> Line {
  turn = max(now_ms, known_turns.max().map(it => Int(it) + 1) else 1)
  Line.read("{town.slug()} {json.encode(journal)} {turn}")
}

// A journal can be long, so it's read only when it's needed.
fn Line.journal(self) -> Journal? { json.try_decode<Journal>(@journal_text) }

fn Line.is_before(self, other: Line) -> Bool {
  theirs = other.turn else return false
  ours = @turn else return true
  ours < theirs
}

fn Line.leads_to_plan(self, progress: Progress) -> Bool {
  town = @town else return false
  @journal()?.leads_to(progress.ranges_of(town)) else false
}

// The text has a line for each town, and the town that was moved in last comes last.
pub type Shelf { pub readonly text: Text, lines: List<Line> }

pub fn Shelf.read(text: Str) -> Shelf {
  Shelf { text, lines: text.lines().map(it => Line.read(it)) }
}

// Puts a line in its turn among other towns', so that one which comes late pushes out no later one,
// and returns those that there's room for.
fn kept_lines(others: [Line], line: Line) -> List<Line> {
  lines =
    others.filter(it => it.is_before(line)) + [line] + others.filter(it => not it.is_before(line))
  lines[max(lines.size - kept_towns, 0)..]
}

fn Shelf.with_line(self, line: Line) -> Shelf {
  var others = @lines.filter(it => it.town != line.town)

  // A line that can't be read gives up its place before any town does.
  if others.size >= kept_towns { others.retain(it => it.journal() is not none) }
  Shelf.read(kept_lines(others, line).map(it => it.text[..]).join("\n"))
}

// Whether the shelf lacks a line that belongs on it. One doesn't belong unless it leads to its
// town's plan, nor once there are later moves that do, nor once too many other towns have later
// moves.
fn Shelf.lacks(self, line: Line, progress: Progress) -> Bool {
  if @lines.has(line) or not line.leads_to_plan(progress) { return false }

  // Here a later line takes up room even if it can't be read.
  kept_lines(@lines.filter(it => it.town != line.town), line).has(line)
    and not @lines.any(
      it => it.town == line.town and not it.is_before(line) and it.leads_to_plan(progress)
    )
}

fn Shelf.history_of(self, town: TownId, game: Game) -> History {
  // Whatever is on the shelf, a town opens with its saved plan.
  claim result.current().ranges() == game.ranges()

  for line in @lines {
    if line.town == town and line.journal()?.history_of(game) is some(history) { return history }
  }

  History(game)
}

// One tab's lines, of which each town has one at most. The tab keeps them once they're saved, to
// put back any that another tab overwrites.
pub type OwnLines { lines: List<Line> }

pub fn OwnLines.new() -> OwnLines { OwnLines { lines: [] } }

pub fn OwnLines.add(edit self, town: TownId, history: History, shelf: Shelf, now_ms: Int) {
  known_turns = shelf.lines.filter_map(it => it.turn) + @lines.filter_map(it => it.turn)
  @lines.retain(it => it.town != town)
  @lines.push(Line(town, Journal(history), known_turns, now_ms))
}

// `progress` includes the plans that wait for room.
pub fn OwnLines.forget_outdated(edit self, shelf: Shelf, progress: Progress) {
  @lines.retain(it => shelf.lines.has(it) or shelf.lacks(it, progress))
}

// The smallest shelf that has one more of these lines, so if it doesn't fit, none does. A line
// waits until its plan is in `saved`, since the one that's stored still leads to the plan that is.
pub fn OwnLines.next_shelf(self, shelf: Shelf, saved: Progress) -> Shelf? {
  ready = @lines.filter(it => shelf.lacks(it, saved))
  ready.map(it => shelf.with_line(it)).min_by(it => it.text.size)
}

// Returns a history with no moves, unless the town has some that lead to the game's plan. Those
// that are waiting for the shelf take the place of any that are on it.
pub fn OwnLines.history_of(
  self,
  town: TownId,
  game: Game,
  shelf: Shelf,
  progress: Progress,
) -> History {
  // Whatever is on the shelf or waiting for it, a town opens with its saved plan.
  claim result.current().ranges() == game.ranges()

  waiting = @lines.first_where(it => it.town == town and shelf.lacks(it, progress))
  if waiting is some(line) { return line.journal()?.history_of(game) else History(game) }
  shelf.history_of(town, game)
}
