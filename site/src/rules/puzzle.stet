// What makes a puzzle fair. Any code may propose one, and `Puzzle.checked` decides.
import ./clue { Clue, Hour, fits }
import ./day { Season }
import ./deduction { is_dead_end, narrowed }
import ./grid { Grid, Height, Plot, Side, Town, is_within_limit, plots }
import ./plan { Plan, Range, allows, exactly, is_inside, is_settled, tallest_town }
import ./sun { Sun, is_shaded, would_shade }

// All that a player is told: the suns, the limit on heights, the marks, and the heights given.
pub data Evidence { season: Season, tallest: Height, clues: List<Clue>, given: Grid<Height?> }

pub spec fn explains(town: Town, evidence: Evidence) -> Bool {
  has_given_heights(town, evidence) and every clue in evidence.clues { fits(town, clue) }
}

spec fn has_given_heights(town: Town, evidence: Evidence) -> Bool {
  town.side == evidence.side() and every plot: Plot {
    if plot.is_within(town.side) {
      if evidence.given.at(plot) is some(height) {
        town.at(plot) == height
      } else {
        town.at(plot) <= evidence.tallest
      }
    }
  }
}

// Whether a plan keeps the given heights, and has no range that goes above the limit.
pub spec fn suits(ranges: Plan, evidence: Evidence) -> Bool {
  ranges.side == evidence.side() and every plot: Plot {
    if plot.is_within(ranges.side) { evidence.starting_range(plot).covers(ranges.at(plot)) }
  }
}

pub fn Evidence.side(self) -> Side { @given.side }

pub fn Evidence.is_given(self, plot: Plot) -> Bool { @given.at(plot) is not none }

pub fn Evidence.sun_of(self, hour: Hour) -> Sun { @season.sun_of(hour) }

pub fn Evidence.mark_on(self, roof: Plot, hour: Hour) -> Clue? {
  claim if result is some(mark) { @clues.has(mark) and mark.roof == roof and mark.hour == hour }

  @clues.first_where(clue => clue.roof == roof and clue.hour == hour)
}

pub fn Evidence.marks_in(self, hour: Hour) -> List<Clue> {
  @clues.filter(clue => clue.hour == hour)
}

// The page shows one sun for each sketch, and one of its marks at most on each roof.
pub fn Evidence.shows(self, clue: Clue) -> Bool {
  clue.sun == @sun_of(clue.hour) and @mark_on(clue.roof, clue.hour) == clue
}

// Whether a town agrees with what a player can see. Unlike `explains`, this goes roof by roof, and
// takes each sun from its sketch.
spec fn looks_right(town: Town, evidence: Evidence) -> Bool {
  town.side == evidence.side() and is_within_limit(town, evidence.tallest) and every roof: Plot {
    if roof.is_within(town.side) {
      (if evidence.given.at(roof) is some(height) { town.at(roof) == height })
        and every hour: Hour {
          if evidence.mark_on(roof, hour) is some(mark) {
            (mark.light == :shaded) == is_shaded(town, roof, evidence.sun_of(hour))
          }
        }
    }
  }
}

// The marks in one sketch whose roofs the tower on a plot could shade.
pub fn Evidence.marks_behind(self, plot: Plot, hour: Hour) -> List<Clue> {
  // No mark that the tower could affect is left out.
  claim every mark in @marks_in(hour) {
    if would_shade(plot, @tallest - 1, mark.roof, mark.sun, @side()) { result.has(mark) }
  }

  // A player is never sent to a mark that says nothing about the tower.
  claim every mark in result {
    @marks_in(hour).has(mark) and would_shade(plot, @tallest - 1, mark.roof, mark.sun, @side())
  }

  @marks_in(hour).filter(mark => mark.could_be_shaded_by(plot, @side(), @tallest))
}

pub fn Evidence.starting_plan(self) -> Plan {
  claim every town: Town { allows(result, town) == has_given_heights(town, self) }
  claim every ranges: Plan { is_inside(ranges, result) == suits(ranges, self) }

  var start = Plan.new(@side(), exactly(1))
  for plot in plots(@side()) { start.set(plot, @starting_range(plot)) }
  start
}

pub fn Evidence.starting_range(self, plot: Plot) -> Range {
  if @given.at(plot) is some(height) { exactly(height) } else { Range { low: 1, high: @tallest } }
}

// As far as a player can get by reasoning from one mark at a time.
pub fn Evidence.deduced_plan(self) -> Plan { narrowed(@starting_plan(), @clues) }

pub fn Evidence.without_given(self, plot: Plot) -> Evidence {
  claim result.tallest == @tallest and result.clues == @clues and result.side() == @side()
  claim every other: Plot {
    result.given.at(other) == if other == plot { none } else { @given.at(other) }
  }

  var rest = self
  rest.given.set(plot, none)
  rest
}

pub fn Evidence.is_explained_by(self, town: Town) -> Bool {
  claim result == explains(town, self)

  town.side == @side()
    and plots(@side()).all(plot => @starting_range(plot).has(town.at(plot)))
    and @clues.all(clue => clue.is_true_of(town))
}

// Looks for a town that has another height on a given plot, and explains everything else. Once no
// more can be deduced, the tallest town that's left explains the sketches if any town does.
pub fn Evidence.rival_at(self, plot: Plot) -> Town? {
  claim if result is some(town) { is_rival(town, self, plot) }

  rest = @without_given(plot)
  for height in 1..=@tallest {
    var supposed = rest.starting_plan()
    supposed.set(plot, exactly(height))
    town = tallest_town(narrowed(supposed, @clues))
    if @given.at(plot) != town.at(plot) and rest.is_explained_by(town) { return town }
  }

  none
}

spec fn is_rival(town: Town, evidence: Evidence, plot: Plot) -> Bool {
  evidence.given.at(plot) != town.at(plot) and explains(town, evidence.without_given(plot))
}

pub type Puzzle { pub readonly evidence: Evidence, pub readonly answer: Town }
  // The sketches and the given heights are true of the answer, and of no other town.
  claim explains(@answer, @evidence)
  claim every town: Town {
    if explains(town, @evidence) { is_same_town(town, @answer) }
  }
  // There's never a need to guess. Until every height is settled, some one mark has more to tell.
  claim every ranges: Plan {
    if suits(ranges, @evidence) and is_dead_end(ranges, @evidence.clues) { is_settled(ranges) }
  }
  // No mark is hidden by another, or judged under a sun that its sketch doesn't have.
  claim every clue in @evidence.clues { @evidence.shows(clue) }
  claim has_no_repeats(@evidence.clues)
  // No tower is above the limit, even if its height is given.
  claim is_within_limit(@answer, @evidence.tallest)
  // A height is given only if the sketches and the other given heights can't pin it down.
  claim every plot: Plot {
    if plot.is_within(@evidence.side()) and @evidence.is_given(plot) {
      any town: Town { is_rival(town, @evidence, plot) }
    }
  }

pub spec fn is_same_town(one: Town, other: Town) -> Bool {
  one.side == other.side and every plot: Plot {
    if plot.is_within(one.side) { one.at(plot) == other.at(plot) }
  }
}

fn has_no_repeats(clues: [Clue]) -> Bool {
  claim result == every later in 0..clues.size {
    every earlier in 0..later { clues[earlier] != clues[later] }
  }

  for index, clue in clues {
    if clues[..index].has(clue) { return false }
  }

  true
}

// A player who goes only by what the page shows can reach the answer, and no other town.
pub proof fn has_one_answer_as_shown(puzzle: Puzzle, town: Town) {
  claim looks_right(town, puzzle.evidence) == is_same_town(town, puzzle.answer)

  prove if is_same_town(town, puzzle.answer) {
    every clue in puzzle.evidence.clues { fits(town, clue) == fits(puzzle.answer, clue) }
  }
}

// A sketch has the same marks as the plan and the model do.
pub proof fn marks_agree(puzzle: Puzzle, hour: Hour, mark: Clue) {
  claim puzzle.evidence.marks_in(hour).has(mark)
    == (puzzle.evidence.mark_on(mark.roof, hour) == mark)
}

// A sketch's marks share a sun, whose direction and slope no other sketch's marks have.
pub proof fn each_sketch_has_its_own_sun(puzzle: Puzzle, one: Clue, other: Clue) {
  require puzzle.evidence.clues.has(one) and puzzle.evidence.clues.has(other)

  spec is_same_sketch = one.hour == other.hour
  claim is_same_sketch == ((one.sun.across, one.sun.down) == (other.sun.across, other.sun.down))
  claim is_same_sketch == (one.sun.rise == other.sun.rise)
}

// Returns none unless every mark can be shown, deduction alone settles every height within the
// limit, and each given height is needed.
pub fn Puzzle.checked(evidence: Evidence) -> Puzzle? {
  claim if result is some(puzzle) { identical(puzzle.evidence, evidence) }

  if not evidence.clues.all(clue => evidence.shows(clue)) { return none }
  if not has_no_repeats(evidence.clues) { return none }

  deduced = evidence.deduced_plan()
  answer = tallest_town(deduced)
  if not is_settled(deduced) or not evidence.is_explained_by(answer) { return none }
  for plot in plots(evidence.side()) {
    if answer.at(plot) > evidence.tallest { return none }
    if evidence.is_given(plot) and evidence.rival_at(plot) is none { return none }
  }

  Puzzle { evidence, answer }
}
