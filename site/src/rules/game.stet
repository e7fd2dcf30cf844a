// A puzzle, and a player's plan for it.
import ./clue { Clue, fits }
import ./deduction { Deduction, can_meet, deduce, follows, has_true_reason, is_narrower }
import ./grid { Plot, Side, Town, plots }
import ./plan { Plan, Range, allows, exactly, is_settled, tallest_town }
import ./puzzle { Puzzle, explains }

pub type Game { pub readonly puzzle: Puzzle, pub readonly plan: Plan }
  claim @plan.side == @puzzle.evidence.side()
  // A given height never changes, and no range goes above the town's limit.
  claim every plot: Plot {
    if plot.is_within(@plan.side) { @puzzle.evidence.starting_range(plot).covers(@plan.at(plot)) }
  }
  claim every plot: Plot {
    if plot.is_within(@plan.side) { @plan.at(plot).high <= @puzzle.evidence.tallest }
  }

pub fn Game.new(take puzzle: Puzzle) -> Game {
  claim identical(result.puzzle, puzzle)
  claim every plot: Plot {
    if plot.is_within(result.side()) {
      result.plan.at(plot) == puzzle.evidence.starting_range(plot)
    }
  }

  Game { plan: puzzle.evidence.starting_plan(), puzzle }
}

// Takes up a game from its ranges, in reading order. Any that don't suit the puzzle are left out.
pub fn Game.resumed(take puzzle: Puzzle, ranges: [Range]) -> Game {
  claim identical(result.puzzle, puzzle)
  claim has_taken_up(result, ranges)
  claim never panics

  var game = Game(puzzle)
  for index, plot in plots(game.side()) {
    invariant index <= ranges.size and has_taken_up(game, ranges[..index])

    game.set(plot, ranges.get(index) else break)
  }

  game
}

spec fn has_taken_up(game: Game, ranges: [Range]) -> Bool {
  every plot: Plot {
    start = game.puzzle.evidence.starting_range(plot)
    saved = ranges.get(plot.row * game.side() + plot.column) else start
    if plot.is_within(game.side()) {
      game.plan.at(plot) == if start.covers(saved) { saved } else { start }
    }
  }
}

pub fn Game.ranges(self) -> List<Range> { plots(@side()).map(plot => @plan.at(plot)) }

pub fn Game.side(self) -> Side { @plan.side }

// Does nothing if the plot's height is given, or the range goes above the limit.
pub fn Game.set(edit self, plot: Plot, range: Range) {
  spec is_allowed = (old @puzzle).evidence.starting_range(plot).covers(range)
  claim identical(@puzzle, old @puzzle)
  claim every other: Plot {
    @plan.at(other) == if other == plot and is_allowed { range } else { (old @plan).at(other) }
  }

  if @puzzle.evidence.starting_range(plot).covers(range) { @plan.set(plot, range) }
}

// A roof to select at the start, when the morning sketch is showing.
pub fn Game.first_marked_roof(self) -> Plot {
  marked = @puzzle.evidence.clues.filter(clue => clue.hour == :morning).map(clue => clue.roof)
  marked.min_by(roof => (roof.column, roof.row)) else Plot { column: 0, row: 0 }
}

pub fn Game.settled_count(self) -> Size { @ranges().count(range => range.is_settled()) }

pub fn Game.broken_clues(self) -> List<Clue> {
  // A player who has made no mistake is never shown a broken mark.
  claim if allows(@plan, @puzzle.answer) { result.is_empty() }

  // A mark is reported as soon as no town within the ranges can meet it.
  claim every clue in @puzzle.evidence.clues {
    result.has(clue) or any town: Town { allows(@plan, town) and fits(town, clue) }
  }

  // Whatever else is wrong, a mark that the ranges could still meet is never blamed.
  claim every clue in result { @puzzle.evidence.shows(clue) and not can_meet(@plan, clue) }

  prove allows(@plan, tallest_town(@plan))
  @puzzle.evidence.clues.filter(clue => clue.verdict(@plan) == :broken)
}

pub fn Game.is_won(self) -> Bool {
  claim result == every plot: Plot {
    if plot.is_within(@side()) { @plan.at(plot) == exactly(@puzzle.answer.at(plot)) }
  }

  if not is_settled(@plan) { return false }
  spec built = tallest_town(@plan)
  prove if @broken_clues().is_empty() { explains(built, @puzzle.evidence) }
  @broken_clues().is_empty()
}

// The first plot whose range has lost its true height. A plan with none is sound.
pub fn Game.first_mistake(self) -> Plot? {
  claim (result is none) == allows(@plan, @puzzle.answer)
  claim if result is some(plot) {
    plot.is_within(@side()) and not @plan.at(plot).has(@puzzle.answer.at(plot))
  }

  plots(@side()).first_where(plot => not @plan.at(plot).has(@puzzle.answer.at(plot)))
}

pub type Hint = mistake(Plot) | step(Deduction)

// Points out a range that has lost its true height, or else offers the next deduction.
pub fn Game.hint(self) -> Hint? {
  claim never panics
  claim terminates

  // However a player has narrowed the ranges, there's a hint until the game is won.
  claim (result is none) == @is_won()

  claim (result is some(:mistake(_))) == not allows(@plan, @puzzle.answer)
  claim if result is some(:mistake(plot)) { not @plan.at(plot).has(@puzzle.answer.at(plot)) }

  // A hint always narrows a range, and never leads away from the answer.
  claim if result is some(:step(found)) {
    is_narrower(found.range, @plan.at(found.plot))
      and found.range.has(@puzzle.answer.at(found.plot))
  }

  // A step follows from the player's ranges and the one mark that it cites, for the reason it
  // gives.
  claim if result is some(:step(found)) {
    @puzzle.evidence.shows(found.clue)
      and follows(@plan, found.clue, found)
      and has_true_reason(@plan, found)
  }

  if @first_mistake() is some(plot) { return :mistake(plot) }

  // The step that leaves the narrowest range is the most useful one.
  steps = @puzzle.evidence.clues.filter_map(clue => deduce(@plan, clue))
  :step(try steps.min_by(step => step.range.high - step.range.low))
}
