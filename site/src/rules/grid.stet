// A town is a square of plots, with one tower on each.

pub const max_side = 6
pub const max_height = 9

pub type Side = Int where 1 <= it <= max_side
pub type Line = Int where 0 <= it < max_side

// A height is a whole number of floors.
pub type Height = Int where 1 <= it <= max_height

// South is at the top, as on many old maps, so that the sun crosses from left to right. Column 0 is
// the eastern one, and row 0 the southern one.
pub data Plot { column: Line, row: Line }

pub fn Plot.is_within(self, side: Side) -> Bool { @column < side and @row < side }

// A name such as "B3", for the second column and the third row.
pub fn Plot.name(self) -> Text { "{column_name(@column)}{@row + 1}" }

pub fn column_name(column: Line) -> Text { "ABCDEF"[column..column + 1] }

// Returns none for a place that's outside the town.
pub fn plot_at(column: Int, row: Int, side: Side) -> Plot? {
  if 0 <= column < side and 0 <= row < side { Plot { column, row } } else { none }
}

// Every plot of a town, in reading order.
pub fn plots(side: Side) -> List<Plot> {
  claim every plot: Plot { result.has(plot) == plot.is_within(side) }

  // Saved plans rely on this order.
  claim result.size == side * side
  claim every index, plot in result { index == plot.row * side + plot.column }

  var found = List<Plot>()
  for row in 0..side {
    for column in 0..side { found.push(Plot { column, row }) }
  }

  found
}

// A value for each plot. There's always room for the largest town, so no Plot is out of range.
pub type Grid<T> { pub readonly side: Side, cells: [T; max_side * max_side] }

pub fn Grid.new<T: Copy>(side: Side, value: T) -> Grid<T> {
  Grid { side, cells: [value; max_side * max_side] }
}

pub fn Grid.at<T: Copy>(self, plot: Plot) -> T { @cells[plot.row * max_side + plot.column] }

pub fn Grid.set(edit self, plot: Plot, take value: T) {
  @cells[plot.row * max_side + plot.column] = value
}

pub type Town = Grid<Height>

pub spec fn is_within_limit(town: Town, tallest: Height) -> Bool {
  every plot: Plot {
    if plot.is_within(town.side) { town.at(plot) <= tallest }
  }
}

// The same town, with one tower at another height.
pub spec fn rebuilt(town: Town, plot: Plot, height: Height) -> Town {
  claim result.side == town.side
  claim every other: Plot {
    result.at(other) == if other == plot { height } else { town.at(other) }
  }

  var changed = town
  changed.set(plot, height)
  changed
}
