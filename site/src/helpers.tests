// Short ways for tests to write towns and plots.
import ./grid { Height, Plot, Town }
import ./sun { Sun }

pub const from_east = Sun { across: -12, down: 0, rise: 12 }
pub const from_south = Sun { across: 0, down: -12, rise: 24 }
pub const from_west = Sun { across: 12, down: 0, rise: 6 }

pub fn plot(name: Str) -> Plot { Plot { column: name[0] - 'A', row: name[1] - '1' } }

// Reads a word for each row, with a digit for each tower, as in "12 31".
pub fn town_of(text: Str) -> Town {
  rows = text.words().list()
  var town = Town.new(rows.size, 1)
  for each in grid.plots(town.side) { town.set(each, rows[each.row][each.column] - '0') }
  town
}
