// A plan says what's known of a town so far: a range of heights for each plot.
import ./grid { Grid, Height, Plot, Town, plots, rebuilt }
import ./sun { Light, Sun, is_shaded }

pub data Range { low: Height, high: Height } where low <= high

pub fn exactly(height: Height) -> Range { Range { low: height, high: height } }

pub fn Range.has(self, height: Height) -> Bool { @low <= height <= @high }

pub fn Range.covers(self, other: Range) -> Bool {
  claim result == every height: Height {
    if other.has(height) { @has(height) }
  }

  @has(other.low) and @has(other.high)
}

pub type Bound = at_least | at_most

// Moves one end of the range. If that passes the other end, it takes it along.
pub fn Range.bounded(self, bound: Bound, height: Height) -> Range {
  match bound {
    :at_least => Range { low: height, high: max(height, @high) }
    :at_most => Range { low: min(height, @low), high: height }
  }
}

pub fn Range.is_settled(self) -> Bool { @low == @high }

pub fn Range.label(self) -> Text {
  if @is_settled() { "{@low}" } else { "{@low}–{@high}" }
}

pub type Plan = Grid<Range>

// Whether the town is one of those that the plan leaves possible.
pub spec fn allows(plan: Plan, town: Town) -> Bool {
  town.side == plan.side and every plot: Plot {
    if plot.is_within(plan.side) { plan.at(plot).has(town.at(plot)) }
  }
}

pub spec fn is_inside(inner: Plan, outer: Plan) -> Bool {
  inner.side == outer.side and every plot: Plot {
    if plot.is_within(outer.side) { outer.at(plot).covers(inner.at(plot)) }
  }
}

pub fn is_settled(plan: Plan) -> Bool { plots(plan.side).all(plot => plan.at(plot).is_settled()) }

// The town in which every tower is as tall as the plan allows.
pub fn tallest_town(plan: Plan) -> Town {
  claim result.side == plan.side
  claim every plot: Plot {
    if plot.is_within(plan.side) { result.at(plot) == plan.at(plot).high }
  }

  var town = Town.new(plan.side, 1)
  for plot in plots(plan.side) { town.set(plot, plan.at(plot).high) }
  town
}

// The town in which every tower is as low as the plan allows.
pub spec fn lowest_town(plan: Plan) -> Town {
  claim result.side == plan.side
  claim every plot: Plot {
    if plot.is_within(plan.side) { result.at(plot) == plan.at(plot).low }
  }

  var town = Town.new(plan.side, 1)
  for plot in plots(plan.side) { town.set(plot, plan.at(plot).low) }
  town
}

// Whether some way of settling the ranges gives a roof this light.
pub spec fn could_be(plan: Plan, roof: Plot, sun: Sun, light: Light) -> Bool {
  any town: Town {
    allows(plan, town) and (light == :shaded) == is_shaded(town, roof, sun)
  }
}

// The light that a roof has however the ranges are settled, or none if it could still go either
// way.
pub fn certain_light(plan: Plan, roof: Plot, sun: Sun) -> Light? {
  claim every town: Town {
    if allows(plan, town) and roof.is_within(plan.side) and result is some(light) {
      (light == :shaded) == is_shaded(town, roof, sun)
    }
  }

  claim if is_settled(plan) and roof.is_within(plan.side) { result is not none }

  // A roof is undecided only for as long as the ranges allow both lights.
  claim if result is none and roof.is_within(plan.side) {
    could_be(plan, roof, sun, :shaded) and could_be(plan, roof, sun, :sunny)
  }

  own = plan.at(roof)
  crossings = sun.crossings(roof, plan.side)
  if crossings.any(it => plan.at(it.plot).low > own.high + it.headroom) { return :shaded }
  if crossings.all(it => plan.at(it.plot).high <= own.low + it.headroom) { return :sunny }

  // The roof is shaded at its lowest among tall towers, and sunny at its highest among low ones.
  spec darkest = rebuilt(tallest_town(plan), roof, own.low)
  spec brightest = rebuilt(lowest_town(plan), roof, own.high)
  prove allows(plan, darkest) and is_shaded(darkest, roof, sun)
  prove allows(plan, brightest) and not is_shaded(brightest, roof, sun)
  none
}
