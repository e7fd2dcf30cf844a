// Short ways for tests to write towns, games and plots.
import ./clue { Clue }
import ./game { Game }
import ./generator { generate }
import ./grid { Height, Plot, Town }
import ./level { TownId }
import ./plan { Plan, Range, exactly }
import ./sun { Light, Sun }

pub const from_east = Sun { across: -12, down: 0, rise: 12 }
pub const from_south = Sun { across: 0, down: -12, rise: 24 }
pub const from_west = Sun { across: 12, down: 0, rise: 6 }

pub fn plot(name: Str) -> Plot { Plot { column: name[0] - 'A', row: name[1] - '1' } }

// Hamlet 1's answer is 451 154 532, where C1 and B2 are given.
pub fn hamlet(number: Int) -> TownId { TownId { level: :hamlet, number } }

pub fn town_named(slug: Str) -> TownId { TownId.from_slug(slug) else panic("no such town") }

pub fn fresh_game(town: TownId) -> Game { Game(generate(town)) }

pub fn won_game(town: TownId) -> Game {
  made = generate(town)
  Game.resumed(made, grid.plots(made.answer.side).map(it => exactly(made.answer.at(it))))
}

// Reads a word for each row, with a digit for each tower, as in "12 31".
pub fn town_of(text: Str) -> Town {
  rows = text.words().list()
  var town = Town.new(rows.size, 1)
  for each in grid.plots(town.side) { town.set(each, rows[each.row][each.column] - '0') }
  town
}

// A plan whose top row has these ranges, as in "1-4 3 2-5". Every other tower has one floor.
pub fn plan_of(top_row: Str) -> Plan {
  words = top_row.words().list()
  var ranges = Plan.new(words.size, exactly(1))
  for column, word in words {
    ranges.set(
      Plot { column, row: 0 },
      Range { low: word[0] - '0', high: word[word.size - 1] - '0' },
    )
  }

  ranges
}

pub fn morning_clue(roof: Str, light: Light) -> Clue {
  Clue { hour: :morning, sun: from_east, roof: plot(roof), light }
}
