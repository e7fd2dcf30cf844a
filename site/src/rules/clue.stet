// A clue is one roof that one of the sketches marks as sunny or shaded.
import ./grid { Plot, Town }
import ./plan { Plan, allows, certain_light }
import ./sun { Light, Sun, is_shaded }

pub table Hour | title: Str {
  morning      | "Morning"
  noon         | "Noon"
  evening      | "Evening"
}

pub data Clue { hour: Hour, sun: Sun, roof: Plot, light: Light }

pub spec fn fits(town: Town, clue: Clue) -> Bool {
  clue.roof.is_within(town.side) and (clue.light == :shaded) == is_shaded(town, clue.roof, clue.sun)
}

pub fn Clue.is_true_of(self, town: Town) -> Bool {
  claim result == fits(town, self)

  @roof.is_within(town.side) and @sun.light_on(town, @roof) == @light
}

pub type Verdict = open | met | broken

pub fn Clue.verdict(self, plan: Plan) -> Verdict {
  // A player is never told that a mark is broken while their ranges could still meet it, or that
  // it's met while they could still break it.
  claim every town: Town {
    if allows(plan, town) and @roof.is_within(plan.side) and result != :open {
      fits(town, self) == (result == :met)
    }
  }

  // A mark stays open only for as long as the ranges could both meet it and break it.
  claim if result == :open and @roof.is_within(plan.side) {
    (any town: Town { allows(plan, town) and fits(town, self) })
      and (any town: Town { allows(plan, town) and not fits(town, self) })
  }

  light = certain_light(plan, @roof, @sun) else return :open
  if light == @light { :met } else { :broken }
}
