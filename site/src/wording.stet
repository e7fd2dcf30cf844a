// Puts the rules' facts into words.
import ./rules/clue { Clue, Margin }
import ./rules/day { Time }
import ./rules/deduction { Deduction }
import ./rules/history { Slip }
import ./rules/plan { Bound, Plan, Range }
import ./rules/sun { Light, Sun, unit }

pub fn floors(count: Int) -> Text { count.with_noun("floor", "floors") }

pub fn moves(count: Int) -> Text { count.with_noun("move", "moves") }

pub fn floors_in(range: Range) -> Text {
  if range.is_settled() { floors(range.low) } else { "{range.low} to {range.high} floors" }
}

pub table bound_words(bound: Bound) -> Str {
  :at_least => "at least"
  :at_most  => "at most"
}

pub fn direction(sun: Sun) -> Text {
  north_or_south = if sun.down < 0 { "south" } else if sun.down > 0 { "north" } else { "" }
  east_or_west = if sun.across < 0 { "east" } else if sun.across > 0 { "west" } else { "" }
  "{north_or_south}{east_or_west}"
}

// The slope in its lowest terms, as in "3 floors per 2 plots".
pub fn slope(sun: Sun) -> Text {
  var run = 1
  while run * sun.rise % unit != 0 { run += 1 }
  "{floors(run * sun.rise / unit)} per {if run == 1 { "plot" } else { "{run} plots" }}"
}

pub table time_of_day(time: Time) -> Str {
  0..=2   => "Dawn"
  3..=5   => "Early morning"
  6       => "Morning"
  7..=17  => "Late morning"
  18      => "Noon"
  19..=29 => "Afternoon"
  30      => "Evening"
  31..=33 => "Sunset"
  else    => "Dusk"
}

pub fn statement(clue: Clue) -> Text {
  at_hour = if clue.hour == :noon { "at noon" } else { "in the {clue.hour.name}" }
  "{clue.roof.name()} is {clue.light.name} {at_hour}"
}

// What a mark says about one tower on its ray, in a few signs.
pub fn margin(light: Light, limit: Margin) -> Text {
  match light {
    :sunny => "≤+{limit.floors}"
    :shaded => "≥+{limit.floors}"
  }
}

// What a mark says about the towers on its ray.
pub fn meaning(clue: Clue, margins: [Margin]) -> Text {
  (bound, joiner) = match clue.light {
    :sunny => ("at most", " and ")
    :shaded => ("at least", " or ")
  }

  var words = "So "
  for index, it in margins {
    if index == 0 {
      words += "{it.tower.name()} is {taller_by(bound, it.floors)}"
    } else {
      words += if index == margins.size - 1 { joiner } else { ", " }
      words += "{it.tower.name()} {taller_by(bound, it.floors)}"
    }
  }

  "{words}."
}

fn taller_by(bound: Str, count: Int) -> Text {
  if count == 0 { "no taller" } else { "{bound} {count} taller" }
}

pub fn reasoning(step: Deduction, plan: Plan) -> Text {
  (roof, name) = (plan.at(step.clue.roof), step.plot.name())
  statement(step.clue) + match step.reason {
    :lets_light_by => ", and has {at_most(roof)}. "
      + "To let the light by, {name} can have at most {floors(step.range.high)}."
    :reaches_light(past) => ", though {past.name()} has {at_least(plan.at(past))}. "
      + "To clear that shadow, {name} needs at least {floors(step.range.low)}."
    :lies_in_shadow =>
      ", but nothing toward the sun could shade it if it had {floors(step.range.high + 1)}. "
        + "So {name} can have at most {floors(step.range.high)}."
    :casts_shadow => ", and has {at_least(roof)}. Only {name} could shade it, "
      + "and for that it needs at least {floors(step.range.low)}."
  }
}

pub fn blame(slip: Slip) -> Text {
  "Setting {slip.plot.name()} to {slip.range.label()} was the slip"
}

pub fn first_win(hints: Size) -> Text {
  "First restored {if hints == 0 { "unaided" } else { "with {hints.with_noun("hint", "hints")}" }}"
}

fn at_least(range: Range) -> Text {
  if range.is_settled() { floors(range.low) } else { "at least {floors(range.low)}" }
}

fn at_most(range: Range) -> Text {
  if range.is_settled() { floors(range.high) } else { "at most {floors(range.high)}" }
}
