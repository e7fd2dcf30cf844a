// The plans that a town has had, for Undo and Redo. A move leads from each one to the next.
import ./game { Game }

pub const kept_moves = 1000

// `at` is the position of the plan that's showing, and those after it have been undone.
pub type History { pub readonly games: List<Game>, pub readonly at: Size }
  claim @at < @games.size

pub fn History.new(take game: Game) -> History { History { games: [game], at: 0 } }

pub fn History.resumed(take games: List<Game>, at: Size) -> History {
  require at < games.size

  History { games, at }
}

pub fn History.current(self) -> Game { @games[@at] }

pub fn History.can_undo(self) -> Bool { @at > 0 }

pub fn History.can_redo(self) -> Bool { @at < @games.size - 1 }

// Makes a move, in place of any that were undone.
pub fn History.record(edit self, take next: Game) {
  claim identical(@current(), next) and not @can_redo()

  // Only the oldest move is ever forgotten, and only once there are too many.
  claim @at >= min(old @at + 1, kept_moves)
  claim every back in 1..=@at {
    identical(@games[@at - back], (old @games)[old @at + 1 - back])
  }

  @games.truncate(@at + 1)
  @games.push(next)
  if @at < kept_moves { @at += 1 } else { _ = @games.remove(0) }
}

// Returns false if there's nothing to undo.
pub fn History.undo(edit self) -> Bool {
  claim identical(@games, old @games)
  claim result == (old @at > 0) and @at == if result { old @at - 1 } else { old @at }

  if not @can_undo() { return false }
  @at -= 1
  true
}

// Returns false if there's nothing to redo.
pub fn History.redo(edit self) -> Bool {
  claim identical(@games, old @games)
  claim result == (old @at + 1 < @games.size) and @at == if result { old @at + 1 } else { old @at }

  if not @can_redo() { return false }
  @at += 1
  true
}
