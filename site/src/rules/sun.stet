// The rule of light and shade. All of it is in whole numbers.
import ./grid { Height, Plot, Side, Town, is_within_limit, plot_at }

// Directions and slopes are counted in twelfths, which makes halves, thirds and quarters whole.
pub const unit = 12

pub type Stride = Int where -unit <= it <= unit
pub type Rise = Int where 1 <= it <= 3 * unit

// Each step toward the sun goes `across` and `down` the plan by so many twelfths of a plot, and one
// of those is a whole plot. With each step, the ray climbs by `rise` twelfths of a floor.
pub data Sun { across: Stride, down: Stride, rise: Rise }
  where across.abs() == unit or down.abs() == unit

pub type Light = sunny | shaded

// The rule as the specification gives it: a roof is shaded exactly when a tower toward the sun
// rises above the ray that reaches it.
pub spec fn is_shaded(town: Town, roof: Plot, sun: Sun) -> Bool {
  any steps in 1..town.side {
    sun.plot_toward(roof, steps, town.side) is some(tower)
      and town.at(tower) * unit > town.at(roof) * unit + steps * sun.rise
  }
}

// The same rule for a single tower, if it were `lead` floors taller than the roof.
pub spec fn would_shade(tower: Plot, lead: Int, roof: Plot, sun: Sun, side: Side) -> Bool {
  any steps in 1..side {
    sun.plot_toward(roof, steps, side) == tower and lead * unit > steps * sun.rise
  }
}

// The plot that the ray is over after some steps from a roof, or none if it has left the town.
fn Sun.plot_toward(self, roof: Plot, steps: Side, side: Side) -> Plot? {
  claim every plot: Plot {
    (result == plot)
      == (plot.is_within(side)
        and is_nearest(plot.column - roof.column, steps * @across)
        and is_nearest(plot.row - roof.row, steps * @down))
  }

  column = roof.column + (steps * @across + unit / 2).floor_div(unit)
  row = roof.row + (steps * @down + unit / 2).floor_div(unit)
  plot_at(column, row, side)
}

spec fn is_nearest(whole: Int, twelfths: Int) -> Bool {
  -unit / 2 <= twelfths - whole * unit < unit / 2
}

// A plot that a ray passes over. Its tower can be `headroom` floors taller than the ray's roof, and
// still let the light by.
pub data Crossing { plot: Plot, headroom: Headroom }
pub type Headroom = Int where 0 <= it <= 3 * grid.max_side

// The plots between a roof and the sun, with the nearest first.
pub fn Sun.crossings(self, roof: Plot, side: Side) -> List<Crossing> {
  claim every crossing in result { crossing.plot.is_within(side) and crossing.plot != roof }
  claim every town: Town {
    if town.side == side {
      is_shaded(town, roof, self)
        == any it in result { town.at(it.plot) > town.at(roof) + it.headroom }
    }
  }

  claim every tower: Plot {
    every lead: Int {
      would_shade(tower, lead, roof, self, side)
        == any it in result { it.plot == tower and lead > it.headroom }
    }
  }

  claim every later in 0..result.size {
    every earlier in 0..later { result[earlier].plot != result[later].plot }
  }

  var found = List<Crossing>()
  for steps in 1..side {
    plot = @plot_toward(roof, steps, side) else continue
    found.push(Crossing { plot, headroom: steps * @rise / unit })
  }

  found
}

// Leaves out the plots where the ray is too high for any tower to reach.
pub fn Sun.crossings_in_reach(self, roof: Plot, side: Side, tallest: Height) -> List<Crossing> {
  // What's left still decides the roof's light.
  claim every town: Town {
    if town.side == side and roof.is_within(side) and is_within_limit(town, tallest) {
      is_shaded(town, roof, self)
        == any it in result { town.at(it.plot) > town.at(roof) + it.headroom }
    }
  }

  // A tower is kept exactly if it could shade the roof.
  claim every tower: Plot {
    (any it in result { it.plot == tower }) == would_shade(tower, tallest - 1, roof, self, side)
  }

  @crossings(roof, side).filter(it => 1 + it.headroom < tallest)
}

pub fn Sun.light_on(self, town: Town, roof: Plot) -> Light {
  claim (result == :shaded) == is_shaded(town, roof, self)

  // Nothing can shade a roof that no tower is above.
  claim if (every plot: Plot { town.at(plot) <= town.at(roof) }) { result == :sunny }

  is_blocked = @crossings(roof, town.side).any(it => town.at(it.plot) > town.at(roof) + it.headroom)
  if is_blocked { :shaded } else { :sunny }
}
