import ./helpers { town_of }

// Saved plans and shared links name a town by its number alone, so these mustn't change by
// accident.
test "a number always gives the same town" {
  expect generate(TownId { level: :hamlet, number: 1 }).answer == town_of("451 154 532")
  expect generate(TownId { level: :village, number: 2 }).answer == town_of("3154 5622 6645 6412")
}

test "each level makes puzzles of its own size" {
  level = each(Level.hamlet, Level.village, Level.borough, Level.city)
  for number in [1, 2, 3, 4, 5, 50, 500, 9999] {
    evidence = generate(TownId { level, number }).evidence
    expect evidence.side() == level.side and evidence.tallest == level.tallest
    expect 2 <= plots(level.side).count(plot => evidence.is_given(plot)) <= level.most_given
    expect evidence.clues.all(it => it.sun == level.season.sun_of(it.hour))
    expect Hour.all.all(hour => has_sun_and_shade(evidence.clues, hour))
  }
}
