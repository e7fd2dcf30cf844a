import ./helpers { morning_clue, plot, town_of }

// A town of four plots, where the morning sketch shows the western roofs in shade. So each eastern
// tower is at least two floors taller than its neighbor.
fn evidence(tallest: Height, heights: [(Str, Height)]) -> Evidence {
  var given = Grid<Height?>.new(2, none)
  for (name, height) in heights { given.set(plot(name), height) }
  Evidence { tallest, clues: [morning_clue("B1", :shaded), morning_clue("B2", :shaded)], given }
}

test "the sketches and the limit on heights can be enough" {
  expect Puzzle.checked(evidence(3, []))?.answer == town_of("31 31")
}

test "evidence that two towns explain is refused until enough is given" {
  expect Puzzle.checked(evidence(4, [])) is none
  expect Puzzle.checked(evidence(4, [("A1", 3)])) is none
  expect Puzzle.checked(evidence(4, [("A1", 3), ("B2", 2)]))?.answer == town_of("31 42")
}

test "a given height that the sketches pin down is refused" {
  expect Puzzle.checked(evidence(3, [("A1", 3)])) is none
}

test "evidence that no town explains is refused" { expect Puzzle.checked(evidence(1, [])) is none }

test "a given height above the limit is refused" {
  given = Grid<Height?>.new(1, 3)
  expect Puzzle.checked(Evidence { tallest: 3, clues: [], given }) is not none
  expect Puzzle.checked(Evidence { tallest: 2, clues: [], given }) is none
}
