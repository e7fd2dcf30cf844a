// Histories as they're saved. They're apart from the plans, so that damage to one costs no plan.
import json { Json }
import ./game { Game }
import ./grid { Height }
import ./history { History }
import ./level { TownId }
import ./plan { Range }

const kept_towns = 20

// A move lists the ranges that it set, each as a position in reading order, a low and a high. The
// first `at` moves lead from `start` to the town's plan, and the rest have been undone.
pub type Journal { start: List<Range>, moves: List<List<(Size, Height, Height)>>, at: Size }
Journal is Json { is_saved = true }

pub fn Journal.new(history: History) -> Journal {
  plans = history.games.map(it => it.ranges())
  Journal {
    start: plans[0],
    moves: List.filled_by(plans.size - 1, index => changes(plans[index], plans[index + 1])),
    at: history.at,
  }
}

fn changes(before: [Range], after: [Range]) -> List<(Size, Height, Height)> {
  var found = List<(Size, Height, Height)>()
  for index, range in after {
    if range != before[index] { found.push((index, range.low, range.high)) }
  }

  found
}

// Returns none unless the moves make sense, and lead to these ranges.
fn Journal.plans_through(self, ranges: [Range]) -> List<List<Range>>? {
  var plan = @start, plans: List<List<Range>> = [@start]
  for move in @moves {
    for (index, low, high) in move {
      if index >= plan.size or low > high { return none }
      plan[index] = Range { low, high }
    }

    plans.push(plan)
  }

  if plans.get(@at) == ranges { plans } else { none }
}

pub fn Journal.leads_to(self, ranges: [Range]) -> Bool { @plans_through(ranges) is not none }

// Returns none unless the moves suit the game's puzzle, and lead to its plan.
fn Journal.history_of(self, game: Game) -> History? {
  claim if result is some(history) { history.current().ranges() == game.ranges() }

  plans = try @plans_through(game.ranges())
  var games = List<Game>()
  for index, ranges in plans {
    invariant games.size == index and (index <= @at or games[@at].ranges() == plans[@at])

    earlier = Game.resumed(game.puzzle, ranges)
    if earlier.ranges() != ranges { return none }
    games.push(earlier)
  }

  History.resumed(games, @at)
}

// A shelf is a text with a line for each town, such as `hamlet-1 {"start":…}`. The town that was
// moved in last comes last.
fn town_on(line: Str) -> TownId? { TownId.from_slug(line.cut(' ').0) }

fn journal_on(line: Str) -> Journal? { json.try_decode<Journal>(try line.cut(' ').1) }

// Returns a history with no moves, unless the shelf has some that lead to the game's plan.
pub fn read_history(shelf: Str, town: TownId, game: Game) -> History {
  // Whatever is on the shelf, a town opens with its saved plan.
  claim result.current().ranges() == game.ranges()

  for line in shelf.lines() {
    if town_on(line) == town and journal_on(line)?.history_of(game) is some(history) {
      return history
    }
  }

  History(game)
}

pub fn with_journal(shelf: Str, town: TownId, journal: Journal) -> Text {
  var lines = shelf.lines().filter(it => town_on(it) != town)

  // A line that can't be read gives up its place before any town does.
  if lines.size >= kept_towns { lines.retain(it => journal_on(it) is not none) }
  var text = ""
  for line in lines[max(lines.size - (kept_towns - 1), 0)..] { text += "{line}\n" }
  "{text}{town.slug()} {json.encode(journal)}"
}
