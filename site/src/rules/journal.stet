// A town's history of moves, in the form that's saved.
import json { Json }
import ./game { Game }
import ./grid { Height }
import ./history { History }
import ./plan { Range }

// A move lists the ranges that it set, each as a position in reading order, a low and a high. The
// first `at` moves lead from `start` to the town's plan, and the rest have been undone.
pub type Journal { start: List<Range>, moves: List<List<(Size, Height, Height)>>, at: Size }
pub Journal is Json { is_saved = true }

pub fn Journal.new(history: History) -> Journal {
  plans = history.games.map(it => it.ranges())
  Journal {
    start: plans[0],
    moves: List.filled_by(plans.size - 1, index => changes(plans[index], plans[index + 1])),
    at: history.at,
  }
}

fn changes(before: [Range], after: [Range]) -> List<(Size, Height, Height)> {
  var found = List<(Size, Height, Height)>()
  for index, range in after {
    if range != before[index] { found.push((index, range.low, range.high)) }
  }

  found
}

// Returns none unless the moves make sense, and lead to these ranges.
fn Journal.plans_through(self, ranges: [Range]) -> List<List<Range>>? {
  var plan = @start, plans: List<List<Range>> = [@start]
  for move in @moves {
    for (index, low, high) in move {
      if index >= plan.size or low > high { return none }
      plan[index] = Range { low, high }
    }

    plans.push(plan)
  }

  if plans.get(@at) == ranges { plans } else { none }
}

pub fn Journal.leads_to(self, ranges: [Range]) -> Bool { @plans_through(ranges) is not none }

// Returns none unless the moves suit the game's puzzle, and lead to its plan.
pub fn Journal.history_of(self, game: Game) -> History? {
  claim if result is some(history) { history.current().ranges() == game.ranges() }

  plans = try @plans_through(game.ranges())
  var games = List<Game>()
  for index, ranges in plans {
    invariant games.size == index and (index <= @at or games[@at].ranges() == plans[@at])

    earlier = Game.resumed(game.puzzle, ranges)
    if earlier.ranges() != ranges { return none }
    games.push(earlier)
  }

  History.resumed(games, @at)
}
