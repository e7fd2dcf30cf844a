import ./helpers { from_west, morning_clue, plot, town_of }

// A town of four plots, where the morning sketch shows the western roofs in shade. So each eastern
// tower is at least two floors taller than its neighbor.
fn evidence(tallest: Height, heights: [(Str, Height)]) -> Evidence {
  var given = Grid<Height?>.new(2, none)
  for (name, height) in heights { given.set(plot(name), height) }
  Evidence {
    season: :spring,
    tallest,
    clues: [morning_clue("B1", :shaded), morning_clue("B2", :shaded)],
    given,
  }
}

test "the sketches and the limit on heights can be enough" {
  expect Puzzle.checked(evidence(3, []))?.answer == town_of("31 31")
}

test "evidence that two towns explain is refused until enough is given" {
  expect Puzzle.checked(evidence(4, [])) is none
  expect Puzzle.checked(evidence(4, [("A1", 3)])) is none
  expect Puzzle.checked(evidence(4, [("A1", 3), ("B2", 2)]))?.answer == town_of("31 42")
}

test "a given height that the sketches pin down is refused" {
  expect Puzzle.checked(evidence(3, [("A1", 3)])) is none
}

test "evidence that no town explains is refused" { expect Puzzle.checked(evidence(1, [])) is none }

test "a given height above the limit is refused" {
  given = Grid<Height?>.new(1, 3)
  expect Puzzle.checked(Evidence { season: :spring, tallest: 3, clues: [], given }) is not none
  expect Puzzle.checked(Evidence { season: :spring, tallest: 2, clues: [], given }) is none
}

test "a mark is refused if its sun isn't its sketch's" {
  hour = each(Hour.morning, Hour.noon, Hour.evening)
  var proposed = evidence(3, [])
  proposed.clues.push(Clue { hour, sun: from_west, roof: plot("A1"), light: :sunny })
  expect (Puzzle.checked(proposed) is not none) == (hour == :evening)
}

test "marks from another season are refused" {
  expect Puzzle.checked(Evidence { ..evidence(3, []), season: :summer }) is none
}

test "a second mark on one roof in one sketch is refused" {
  var proposed = evidence(3, [])
  proposed.clues.push(each(morning_clue("B1", :shaded), morning_clue("B1", :sunny), Clue {
    ..morning_clue("B1", :sunny),
    sun: from_west,
  }))

  expect Puzzle.checked(proposed) is none
}
