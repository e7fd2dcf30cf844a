import ./generator { generate }
import ./helpers { plot }
import ./level { Level, TownId }

// Its answer is 451 154 532, where C1 and B2 are given.
fn first_hamlet() -> Game { Game(generate(TownId { level: :hamlet, number: 1 })) }

test "following the hints wins the game" {
  level = each(Level.hamlet, Level.village, Level.borough, Level.city)
  var game = Game(generate(TownId { level, number: each(1..4) }))
  while game.hint() is some(:step(found)) {
    expect not game.is_won()
    game.set(found.plot, found.range)
  }

  expect game.is_won() and game.hint() is none
}

test "the hints finish a plan that a player began in any order" (moves: List<(Plot, Range)>) {
  var game = Game(generate(TownId { level: :village, number: 1 }))
  for (at, range) in moves {
    height = game.puzzle.answer.at(at)
    game.set(at, Range { low: min(range.low, height), high: range.high.clamp(height, 6) })
  }

  while game.hint() is some(:step(found)) { game.set(found.plot, found.range) }
  expect game.is_won()
}

test "a hint finds a mistake before any mark is broken" {
  var game = first_hamlet()
  game.set(plot("C3"), Range { low: 3, high: 5 })
  expect game.broken_clues().is_empty()
  expect game.hint() == :mistake(plot("C3"))
}

test "a resumed game keeps only the ranges that suit its puzzle" {
  game = Game.resumed(first_hamlet().puzzle, [exactly(2), exactly(9), exactly(3)])
  labels = game.ranges().map(range => range.label())
  expect labels.join(" ") == "2 1–5 1 1–5 5 1–5 1–5 1–5 1–5"
}
