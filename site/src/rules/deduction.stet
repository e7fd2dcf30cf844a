// The reasoning that a player does, one mark at a time. It gives the hints, and it shows that a
// puzzle has only one answer.
import ./clue { Clue, fits }
import ./grid { Height, Plot, Town, rebuilt }
import ./plan { Plan, Range, allows, is_inside, lowest_town, tallest_town }
import ./sun { would_shade }

pub type Reason =
  | lets_light_by              // A tower is short enough to leave a sunny roof in the sun.
  | reaches_light(past: Plot)  // A sunny roof is high enough to clear a tower's shadow.
  | lies_in_shadow             // A shaded roof is low enough for some tower to shade it.
  | casts_shadow               // Only this tower can shade a shaded roof, so it's tall enough to.

// The clue narrows the plot to this range.
pub data Deduction { clue: Clue, plot: Plot, range: Range, reason: Reason }

// Returns none if the clue narrows nothing, which includes a clue that the plan already breaks.
pub fn deduce(plan: Plan, clue: Clue) -> Deduction? {
  claim if result is some(found) { follows(plan, clue, found) }
  claim if result is some(found) { is_narrower(found.range, plan.at(found.plot)) }
  claim if result is some(found) { found.clue == clue and has_true_reason(plan, found) }
  claim if result is none and can_meet(plan, clue) { is_spent(plan, clue) }

  match clue.light {
    :sunny => from_sunshine(plan, clue)
    :shaded => from_shade(plan, clue)
  }
}

// Whether a deduction keeps every town that the plan and the clue both allow.
pub spec fn follows(plan: Plan, clue: Clue, found: Deduction) -> Bool {
  every town: Town {
    if allows(plan, town) and fits(town, clue) { found.range.has(town.at(found.plot)) }
  }
}

// Whether all that a hint says is true, from the mark's light to the bound that it arrives at.
pub spec fn has_true_reason(plan: Plan, found: Deduction) -> Bool {
  (mark, before, after) = (found.clue, plan.at(found.plot), found.range)
  roof = plan.at(mark.roof)
  match found.reason {
    // One floor more, and the tower would shade the roof even at its highest.
    :lets_light_by => mark.light == :sunny
      and after.low == before.low
      and would_shade(found.plot, after.high + 1 - roof.high, mark.roof, mark.sun, plan.side)

    // One floor less, and the roof would be shaded by the other tower even at its lowest.
    :reaches_light(past) => mark.light == :sunny
      and found.plot == mark.roof
      and after.high == before.high
      and would_shade(past, plan.at(past).low - (after.low - 1), mark.roof, mark.sun, plan.side)

    // One floor more, and no tower could shade the roof.
    :lies_in_shadow => mark.light == :shaded
      and found.plot == mark.roof
      and after.low == before.low
      and every tower: Plot { not could_shade(plan, tower, mark, after.high + 1) }

    // No other tower could shade the roof at its lowest, and nor could this one with a floor less.
    :casts_shadow => mark.light == :shaded
      and after.high == before.high
      and (every tower: Plot {
        could_shade(plan, tower, mark, roof.low) == (tower == found.plot)
      })
      and not would_shade(found.plot, after.low - 1 - roof.low, mark.roof, mark.sun, plan.side)
  }
}

spec fn could_shade(plan: Plan, tower: Plot, mark: Clue, roof_height: Int) -> Bool {
  would_shade(tower, plan.at(tower).high - roof_height, mark.roof, mark.sun, plan.side)
}

pub spec fn can_meet(plan: Plan, clue: Clue) -> Bool {
  any town: Town { allows(plan, town) and fits(town, clue) }
}

// Whether a mark has nothing more to tell, since it can be met at both ends of every range.
pub spec fn is_spent(plan: Plan, clue: Clue) -> Bool {
  every plot: Plot {
    if plot.is_within(plan.side) {
      can_meet_at(plan, clue, plot, plan.at(plot).low)
        and can_meet_at(plan, clue, plot, plan.at(plot).high)
    }
  }
}

spec fn can_meet_at(plan: Plan, clue: Clue, plot: Plot, height: Height) -> Bool {
  any town: Town {
    allows(plan, town) and fits(town, clue) and town.at(plot) == height
  }
}

pub spec fn is_narrower(inner: Range, outer: Range) -> Bool {
  outer.low <= inner.low and inner.high <= outer.high and inner != outer
}

fn from_sunshine(plan: Plan, clue: Clue) -> Deduction? {
  proved require clue.light == :sunny
  claim if result is none and can_meet(plan, clue) { is_spent(plan, clue) }
  claim if result is some(found) { follows(plan, clue, found) and has_true_reason(plan, found) }

  roof = plan.at(clue.roof)
  for crossing in clue.sun.crossings(clue.roof, plan.side) {
    tower = plan.at(crossing.plot)
    ceiling = roof.high + crossing.headroom
    if tower.low > ceiling { return none }
    if tower.high > ceiling {
      range = Range { ..tower, high: ceiling }
      return Deduction { clue, plot: crossing.plot, range, reason: :lets_light_by }
    }

    if tower.low > roof.low + crossing.headroom {
      range = Range { ..roof, low: tower.low - crossing.headroom }
      return Deduction { clue, plot: clue.roof, range, reason: :reaches_light(crossing.plot) }
    }
  }

  // The mark is met with every tower at its lowest, and with every tower at its tallest.
  prove if can_meet(plan, clue) {
    allows(plan, lowest_town(plan)) and fits(lowest_town(plan), clue)
  }

  prove if can_meet(plan, clue) {
    allows(plan, tallest_town(plan)) and fits(tallest_town(plan), clue)
  }

  none
}

fn from_shade(plan: Plan, clue: Clue) -> Deduction? {
  proved require clue.light == :shaded
  claim if result is none and can_meet(plan, clue) { is_spent(plan, clue) }
  claim if result is some(found) { follows(plan, clue, found) and has_true_reason(plan, found) }

  roof = plan.at(clue.roof)
  crossings = clue.sun.crossings(clue.roof, plan.side)
  casters = crossings.filter(it => plan.at(it.plot).high > roof.low + it.headroom)
  prove every town: Town {
    if allows(plan, town) and fits(town, clue) {
      any caster in casters { town.at(caster.plot) > town.at(clue.roof) + caster.headroom }
    }
  }

  best = try casters.max_by(it => plan.at(it.plot).high - it.headroom)
  tower = plan.at(best.plot)
  if tower.high <= roof.high + best.headroom {
    range = Range { ..roof, high: tower.high - best.headroom - 1 }
    return Deduction { clue, plot: clue.roof, range, reason: :lies_in_shadow }
  }

  if casters.size == 1 and tower.low <= roof.low + best.headroom {
    range = Range { ..tower, low: roof.low + best.headroom + 1 }
    return Deduction { clue, plot: best.plot, range, reason: :casts_shadow }
  }

  // The mark is met with every tower at its tallest. Once the roof is lowered, any one other tower
  // can be lowered too.
  prove if can_meet(plan, clue) {
    allows(plan, tallest_town(plan)) and fits(tallest_town(plan), clue)
  }

  prove casters.size == 1 or casters[0].plot != casters[1].plot
  spec darkest = rebuilt(tallest_town(plan), clue.roof, roof.low)
  prove every plot: Plot {
    if can_meet(plan, clue) { can_meet_at(plan, clue, plot, plan.at(plot).low) }
  } by {
    spec town = rebuilt(darkest, plot, plan.at(plot).low)
    prove allows(plan, town) and fits(town, clue)
  }

  none
}

// Makes deductions until there are no more.
pub fn narrowed(start: Plan, clues: [Clue]) -> Plan {
  claim result.side == start.side and keeps_answers(start, result, clues)

  // No other order of deductions can get stuck sooner.
  claim keeps_dead_ends(start, result, clues)

  var plan = start, is_stuck = false
  while not is_stuck {
    is_stuck = true
    for clue in clues {
      while deduce(plan, clue) is some(found) {
        proof spares_spent_plans(plan, clue, found)
        plan.set(found.plot, found.range)
        is_stuck = false
      }
    }
  }

  plan
}

spec fn keeps_answers(before: Plan, after: Plan, clues: [Clue]) -> Bool {
  every town: Town {
    if allows(before, town) and every clue in clues { fits(town, clue) } { allows(after, town) }
  }
}

// Whether no mark, taken alone, narrows any range.
pub spec fn is_dead_end(plan: Plan, clues: [Clue]) -> Bool {
  every clue in clues { is_spent(plan, clue) }
}

spec fn keeps_dead_ends(before: Plan, after: Plan, clues: [Clue]) -> Bool {
  every stuck: Plan {
    if is_inside(stuck, before) and is_dead_end(stuck, clues) { is_inside(stuck, after) }
  }
}

// A deduction keeps every town that meets its mark, so it keeps both ends of a spent plan's range.
proof fn spares_spent_plans(plan: Plan, clue: Clue, found: Deduction) {
  require follows(plan, clue, found)
  claim every stuck: Plan {
    if is_inside(stuck, plan) and is_spent(stuck, clue) and found.plot.is_within(plan.side) {
      found.range.covers(stuck.at(found.plot))
    }
  }
}
