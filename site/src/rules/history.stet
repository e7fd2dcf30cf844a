// The plans that a town has had, for Undo and Redo. A move leads from each one to the next.
import ./game { Game }
import ./grid { Plot }
import ./plan { Range, allows }

pub const kept_moves = 1000

// `at` is the position of the plan that's showing, and those after it have been undone.
pub type History { pub readonly games: List<Game>, pub readonly at: Size }
  claim @at < @games.size

pub fn History.new(take game: Game) -> History { History { games: [game], at: 0 } }

pub fn History.resumed(take games: List<Game>, at: Size) -> History {
  require at < games.size

  History { games, at }
}

pub fn History.current(self) -> Game { @games[@at] }

pub fn History.can_undo(self) -> Bool { @at > 0 }

pub fn History.can_redo(self) -> Bool { @at < @games.size - 1 }

// Makes a move, in place of any that were undone.
pub fn History.record(edit self, take next: Game) {
  claim identical(@current(), next) and not @can_redo()

  // Only the oldest move is ever forgotten, and only once there are too many.
  claim @at >= min(old @at + 1, kept_moves)
  claim every back in 1..=@at {
    identical(@games[@at - back], (old @games)[old @at + 1 - back])
  }

  @games.truncate(@at + 1)
  @games.push(next)
  if @at < kept_moves { @at += 1 } else { _ = @games.remove(0) }
}

// Returns false if there's nothing to undo.
pub fn History.undo(edit self) -> Bool {
  claim identical(@games, old @games)
  claim result == (old @at > 0) and @at == if result { old @at - 1 } else { old @at }

  if not @can_undo() { return false }
  @at -= 1
  true
}

// Returns false if there's nothing to redo.
pub fn History.redo(edit self) -> Bool {
  claim identical(@games, old @games)
  claim result == (old @at + 1 < @games.size) and @at == if result { old @at + 1 } else { old @at }

  if not @can_redo() { return false }
  @at += 1
  true
}

spec fn is_sound(game: Game) -> Bool { allows(game.plan, game.puzzle.answer) }

// How many Undos lead to the latest sound plan, or none if no number of them does.
pub fn History.moves_astray(self) -> Size? {
  claim (result is none) == every index in 0..=@at { not is_sound(@games[index]) }
  claim if result is some(count) {
    count <= @at
      and is_sound(@games[@at - count])
      and every index in @at - count + 1..=@at { not is_sound(@games[index]) }
  }

  @at - try @games[..@at + 1].find_last_where(it => it.first_mistake() is none)
}

// The move that left a sound plan.
pub data Slip { plot: Plot, range: Range }

// Returns none, and does nothing, if the plan is sound or no earlier one was.
pub fn History.go_back(edit self) -> Slip? {
  // It takes back as many moves as the hint said, and Redo can restore them all.
  claim @at == old @at - ((old self).moves_astray() else 0)
  claim identical(@games, old @games)

  // It lands on a sound plan if there's one to land on, and never goes past one.
  claim if any index in 0..=old @at { is_sound(@games[index]) } { is_sound(@current()) }
  claim every index in @at + 1..=old @at { not is_sound(@games[index]) }

  // The move that's blamed is the first that was taken back, and it really was wrong.
  claim (result is none) == (@at == old @at)
  claim if result is some(slip) {
    slip.range == @games[@at + 1].plan.at(slip.plot)
      and not slip.range.has(@games[@at + 1].puzzle.answer.at(slip.plot))
  }

  count = try @moves_astray()
  if count == 0 { return none }
  @at -= count
  spoiled = @games[@at + 1]
  plot = spoiled.first_mistake() else panic("a later plan is sound")
  Slip { plot, range: spoiled.plan.at(plot) }
}
