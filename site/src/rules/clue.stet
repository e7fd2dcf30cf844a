// A clue is one roof that one of the sketches marks as sunny or shaded.
import ./grid { Height, Plot, Side, Town, is_within_limit }
import ./plan { Plan, allows, certain_light }
import ./sun { Light, Sun, is_shaded, would_shade }

pub table Hour | title: Str {
  morning      | "Morning"
  noon         | "Noon"
  evening      | "Evening"
}

pub data Clue { hour: Hour, sun: Sun, roof: Plot, light: Light }

pub spec fn fits(town: Town, clue: Clue) -> Bool {
  clue.roof.is_within(town.side) and (clue.light == :shaded) == is_shaded(town, clue.roof, clue.sun)
}

pub fn Clue.is_true_of(self, town: Town) -> Bool {
  claim result == fits(town, self)

  @roof.is_within(town.side) and @sun.light_on(town, @roof) == @light
}

pub fn Clue.could_be_shaded_by(self, tower: Plot, side: Side, tallest: Height) -> Bool {
  claim result == would_shade(tower, tallest - 1, @roof, @sun, side)

  @sun.crossings_in_reach(@roof, side, tallest).any(it => it.plot == tower)
}

// Compares a tower with a marked roof, by how many floors taller it is.
pub data Margin { tower: Plot, floors: Int }

// What the mark tells a player. If it's sunny, each of these towers is at most so much taller than
// the roof, and if it's shaded, one of them is at least so much taller.
pub fn Clue.margins(self, side: Side, tallest: Height) -> List<Margin> {
  claim every town: Town {
    if town.side == side and @roof.is_within(side) and is_within_limit(town, tallest) {
      fits(town, self) == match @light {
        :sunny => every it in result { town.at(it.tower) - town.at(@roof) <= it.floors }
        :shaded => any it in result { town.at(it.tower) - town.at(@roof) >= it.floors }
      }
    }
  }

  extra = if @light == :shaded { 1 } else { 0 }
  @sun.crossings_in_reach(@roof, side, tallest)
    .map(it => Margin { tower: it.plot, floors: it.headroom + extra })
}

pub type Verdict = open | met | broken

pub fn Clue.verdict(self, plan: Plan) -> Verdict {
  // A player is never told that a mark is broken while their ranges could still meet it, or that
  // it's met while they could still break it.
  claim every town: Town {
    if allows(plan, town) and @roof.is_within(plan.side) and result != :open {
      fits(town, self) == (result == :met)
    }
  }

  // A mark stays open only for as long as the ranges could both meet it and break it.
  claim if result == :open and @roof.is_within(plan.side) {
    (any town: Town { allows(plan, town) and fits(town, self) })
      and (any town: Town { allows(plan, town) and not fits(town, self) })
  }

  light = certain_light(plan, @roof, @sun) else return :open
  if light == @light { :met } else { :broken }
}
