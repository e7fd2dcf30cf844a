// Invents puzzles. Nothing here needs to be trusted, since `Puzzle.checked` has the last word.
import random { Rng }
import ./clue { Clue, Hour }
import ./grid { Grid, Height, Plot, Town, plots }
import ./level { Level, TownId }
import ./plan { is_settled }
import ./puzzle { Evidence, Puzzle }
import ./sun { Light }

const rebuilds_per_plot = 10

// A player needs a few towers to start from.
const fewest_given = 2

pub fn generate(id: TownId) -> Puzzle {
  claim is_of_level(result.evidence, id.level)

  // Each sketch marks some roofs as sunny, and some as shaded.
  claim every hour: Hour {
    every light: Light {
      any mark in result.evidence.marks_in(hour) { mark.light == light }
    }
  }

  var rng = random.stream(id.number, Int(id.level))
  loop {
    if attempt(id.level, edit rng) is some(found) { return found }
  }
}

spec fn is_of_level(evidence: Evidence, level: Level) -> Bool {
  evidence.side() == level.side
    and evidence.tallest == level.tallest
    and evidence.season == level.season
}

fn attempt(level: Level, edit rng: Rng) -> Puzzle? {
  landmarks = rng.sample(plots(level.side), level.side)
  town = revealing_town(level, landmarks, edit rng)
  var evidence = survey(town, level, landmarks)
  while rng.choice(doubtful_plots(evidence)) is some(plot) {
    evidence.given.set(plot, town.at(plot))
  }

  drop_needless_givens(edit evidence)
  given_count = plots(level.side).count(plot => evidence.is_given(plot))
  if not (fewest_given <= given_count <= level.most_given) { return none }

  drop_needless_marks(edit evidence, level.spare_marks, edit rng)
  if not Hour.all.all(hour => has_sun_and_shade(evidence.clues, hour)) { return none }
  Puzzle.checked(evidence)
}

// Shadows pin down very little of a random town. So this rebuilds one tower at a time, and keeps
// each change that leaves no more doubt than there was.
fn revealing_town(level: Level, landmarks: [Plot], edit rng: Rng) -> Town {
  var town = Town.new(level.side, 1)
  for plot in plots(level.side) { town.set(plot, 1 + rng.below(level.tallest)) }
  var doubts = doubtful_plots(survey(town, level, landmarks))
  for _ in 0..rebuilds_per_plot * level.side * level.side {
    plot = rng.choice(doubts) else break
    height = 1 + rng.below(level.tallest)
    if height == town.at(plot) or is_common(height, town) { continue }
    var rebuilt = town
    rebuilt.set(plot, height)
    remaining = doubtful_plots(survey(rebuilt, level, landmarks))
    if remaining.size <= doubts.size { (town, doubts) = (rebuilt, remaining) }
  }

  town
}

// Left to itself, the search levels the town, which makes a dull skyline.
fn is_common(height: Height, town: Town) -> Bool {
  4 * plots(town.side).count(plot => town.at(plot) == height) >= town.side * town.side
}

fn doubtful_plots(evidence: Evidence) -> List<Plot> {
  deduced = evidence.deduced_plan()
  plots(deduced.side).filter(plot => not deduced.at(plot).is_settled())
}

// Gives the landmarks' heights, and marks every roof that has anything between it and the sun.
fn survey(town: Town, level: Level, landmarks: [Plot]) -> Evidence {
  var given = Grid<Height?>.new(town.side, none), clues = List<Clue>()
  for plot in landmarks { given.set(plot, town.at(plot)) }
  for hour in Hour.all {
    sun = level.season.sun_of(hour)
    for roof in plots(town.side) {
      if sun.crossings(roof, town.side).is_empty() { continue }
      clues.push(Clue { hour, sun, roof, light: sun.light_on(town, roof) })
    }
  }

  Evidence { season: level.season, tallest: level.tallest, clues, given }
}

fn drop_needless_givens(edit evidence: Evidence) {
  for plot in plots(evidence.side()) {
    if evidence.is_given(plot) and is_settled(evidence.without_given(plot).deduced_plan()) {
      evidence.given.set(plot, none)
    }
  }
}

fn drop_needless_marks(edit evidence: Evidence, spare_count: Size, edit rng: Rng) {
  var spares = List<Clue>()
  rng.shuffle(edit evidence.clues)
  for index in reverse 0..evidence.clues.size {
    mark = evidence.clues.remove(index)
    if is_settled(evidence.deduced_plan()) { spares.push(mark) } else { evidence.clues.push(mark) }
  }

  spares.truncate(spare_count)
  evidence.clues.append(spares)
}

fn has_sun_and_shade(clues: [Clue], hour: Hour) -> Bool {
  Light.all.all(light => clues.any(it => it.hour == hour and it.light == light))
}
