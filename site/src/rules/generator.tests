import ./helpers { hamlet, town_of }
import ./level { Number }

// Saved plans and shared links name a town by its number alone, so these mustn't change by
// accident.
test "a number always gives the same town" {
  expect generate(hamlet(1)).answer == town_of("451 154 532")
  expect generate(TownId { level: :village, number: 2 }).answer == town_of("3154 5622 6645 6412")
}

// A word for each row of the town, with a sign for each plot.
fn drawn(side: grid.Side, sign: fn(Plot) -> Text) -> Text {
  List.filled_by(side, row => plots(side).filter(it => it.row == row).map(sign).join("")).join(" ")
}

// The answer, the given heights, and the three sketches with "o" for sunny and "#" for shaded.
fn written_out(level: Level, number: Number) -> List<Text> {
  made = generate(TownId { level, number })
  evidence = made.evidence
  var lines: List<Text> = [
    drawn(evidence.side(), plot => "{made.answer.at(plot)}"),
    drawn(evidence.side(), plot => evidence.given.at(plot).map(height => "{height}") else "."),
  ]

  for hour in Hour.all {
    lines.push(drawn(evidence.side(), plot => match evidence.mark_on(plot, hour)?.light {
      some(:sunny) => "o"
      some(:shaded) => "#"
      none => "."
    }))
  }

  lines
}

test "a number always gives the same heights and marks, at every size" {
  expect written_out(:hamlet, 9999) == [
    "315 144 221",
    "... 1.. 2..",
    ".#o ... ...",
    "... ..o .o#",
    "#.. .o. o..",
  ]
  expect written_out(:village, 1) == [
    "4315 1643 5511 3243",
    ".... .... .... .243",
    ".o#. ..## ...# .o..",
    ".... #..o ..#o o#..",
    ".#.. .... ooo. ....",
  ]
  expect written_out(:borough, 1) == [
    "66122 55611 45162 14646 16424",
    "....2 ..... ....2 1..4. ...2.",
    "..... .#.o# .o... .o.#. ..o.o",
    "..... oo.o. o.... ...#. #.###",
    "..... #..#. .##o. ..... .o...",
  ]
  expect written_out(:city, 9999) == [
    "733321 574113 452442 745532 615513 672361",
    ".33... ...... 4.2... .....2 ...... 6.2...",
    "...#o# ..#..o ...oo# .#.o#. ....#. ......",
    "...... #..#o. .#...o .o.... ...... ...#.#",
    "...... o.o.#. oo.... .#o.o. ##.#.. ......",
  ]
}

test "each level makes puzzles of its own size" {
  level = each(Level.hamlet, Level.village, Level.borough, Level.city)
  for number in [1, 2, 3, 4, 5, 50, 500, 9999] {
    evidence = generate(TownId { level, number }).evidence
    expect evidence.side() == level.side and evidence.tallest == level.tallest
    expect 2 <= plots(level.side).count(plot => evidence.is_given(plot)) <= level.most_given
    expect evidence.clues.all(it => it.sun == level.season.sun_of(it.hour))
    expect Hour.all.all(hour => has_sun_and_shade(evidence.clues, hour))

    // Each mark's words have a tower to name.
    expect evidence.clues.all(it => not it.margins(level.side, level.tallest).is_empty())
  }
}
