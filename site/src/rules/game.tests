import ./helpers { fresh_game, hamlet, plot }
import ./level { Level, TownId }

test "following the hints wins the game" {
  level = each(Level.hamlet, Level.village, Level.borough, Level.city)
  var game = fresh_game(TownId { level, number: each(1..4) })
  while game.hint() is some(:step(found)) {
    expect not game.is_won()
    game.set(found.plot, found.range)
  }

  expect game.is_won() and game.hint() is none
}

test "the hints finish a plan that a player began in any order" (moves: List<(Plot, Range)>) {
  var game = fresh_game(TownId { level: :village, number: 1 })
  for (at, range) in moves {
    height = game.puzzle.answer.at(at)
    game.set(at, Range { low: min(range.low, height), high: range.high.clamp(height, 6) })
  }

  while game.hint() is some(:step(found)) { game.set(found.plot, found.range) }
  expect game.is_won()
}

test "a hint finds a mistake before any mark is broken" {
  var game = fresh_game(hamlet(1))
  game.set(plot("C3"), Range { low: 3, high: 5 })
  expect game.broken_clues().is_empty()
  expect game.hint() == :mistake(plot("C3"))
}

test "a resumed game keeps only the ranges that suit its puzzle" {
  game = Game.resumed(fresh_game(hamlet(1)).puzzle, [exactly(2), exactly(9), exactly(3)])
  labels = game.ranges().map(range => range.label())
  expect labels.join(" ") == "2 1–5 1 1–5 5 1–5 1–5 1–5 1–5"
}
