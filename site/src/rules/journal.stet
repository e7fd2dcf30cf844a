// Histories as they're saved. They're apart from the plans, so that damage to one costs no plan.
import json { Json }
import ./game { Game }
import ./grid { Height }
import ./history { History }
import ./level { TownId }
import ./plan { Range }
import ./progress { Progress }

const kept_towns = 20

// A move lists the ranges that it set, each as a position in reading order, a low and a high. The
// first `at` moves lead from `start` to the town's plan, and the rest have been undone.
pub type Journal { start: List<Range>, moves: List<List<(Size, Height, Height)>>, at: Size }
Journal is Json { is_saved = true }

pub fn Journal.new(history: History) -> Journal {
  plans = history.games.map(it => it.ranges())
  Journal {
    start: plans[0],
    moves: List.filled_by(plans.size - 1, index => changes(plans[index], plans[index + 1])),
    at: history.at,
  }
}

fn changes(before: [Range], after: [Range]) -> List<(Size, Height, Height)> {
  var found = List<(Size, Height, Height)>()
  for index, range in after {
    if range != before[index] { found.push((index, range.low, range.high)) }
  }

  found
}

// Returns none unless the moves make sense, and lead to these ranges.
fn Journal.plans_through(self, ranges: [Range]) -> List<List<Range>>? {
  var plan = @start, plans: List<List<Range>> = [@start]
  for move in @moves {
    for (index, low, high) in move {
      if index >= plan.size or low > high { return none }
      plan[index] = Range { low, high }
    }

    plans.push(plan)
  }

  if plans.get(@at) == ranges { plans } else { none }
}

// Returns none unless the moves suit the game's puzzle, and lead to its plan.
fn Journal.history_of(self, game: Game) -> History? {
  claim if result is some(history) { history.current().ranges() == game.ranges() }

  plans = try @plans_through(game.ranges())
  var games = List<Game>()
  for index, ranges in plans {
    invariant games.size == index and (index <= @at or games[@at].ranges() == plans[@at])

    earlier = Game.resumed(game.puzzle, ranges)
    if earlier.ranges() != ranges { return none }
    games.push(earlier)
  }

  History.resumed(games, @at)
}

// A shelf is a text with a line for each town, such as `hamlet-1 {"start":…} 1803891600000`. The
// number is the line's turn, which is higher for a later move, and is missing in an older shelf.
// The town that was moved in last comes last.
fn town_on(line: Str) -> TownId? { TownId.from_slug(line.cut(' ').0) }

fn journal_on(line: Str) -> Journal? {
  rest = try line.cut(' ').1
  json.try_decode<Journal>(if turn_on(line) > 0 { rest.cut_last(' ').0 } else { rest })
}

fn turn_on(line: Str) -> Size { Size.of(line.cut_last(' ').1?.to_int() else 0) else 0 }

// The turn goes by the clock, unless that would put it before a line that's known.
pub fn line_for(town: TownId, journal: Journal, known: [Str], now_ms: Int) -> Text {
  latest: Int = known.map(it => turn_on(it)).max() else 0
  "{town.slug()} {json.encode(journal)} {max(now_ms, latest + 1)}"
}

// Returns a history with no moves, unless the shelf has some that lead to the game's plan.
pub fn read_history(shelf: Str, town: TownId, game: Game) -> History {
  // Whatever is on the shelf, a town opens with its saved plan.
  claim result.current().ranges() == game.ranges()

  for line in shelf.lines() {
    if town_on(line) == town and journal_on(line)?.history_of(game) is some(history) {
      return history
    }
  }

  History(game)
}

// Puts a line in its turn, so that one which comes late pushes out no later one.
pub fn with_line(shelf: Str, line: Str) -> Text {
  var others = shelf.lines().filter(it => town_on(it) != town_on(line))

  // A line that can't be read gives up its place before any town does.
  if others.size >= kept_towns { others.retain(it => journal_on(it) is not none) }
  turn = turn_on(line)
  lines =
    others.filter(it => turn_on(it) < turn) + [line] + others.filter(it => turn_on(it) >= turn)
  lines[max(lines.size - kept_towns, 0)..].join("\n")
}

fn leads_to_plan(line: Str, progress: Progress) -> Bool {
  town = town_on(line) else return false
  journal_on(line)?.plans_through(progress.ranges_of(town)) is not none
}

// Whether a shelf lacks a line that belongs on it. One doesn't belong unless it leads to its town's
// plan, nor once there are later moves that do, nor once too many other towns have later moves.
pub fn lacks(shelf: [Str], line: Str, progress: Progress) -> Bool {
  if shelf.has(line) or not leads_to_plan(line, progress) { return false }
  later = shelf.filter(it => turn_on(it) >= turn_on(line))
  later.count(it => town_on(it) != town_on(line)) < kept_towns
    and not later.any(it => town_on(it) == town_on(line) and leads_to_plan(it, progress))
}
