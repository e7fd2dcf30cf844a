// The game that's being played, and what the player is looking at.
import extra/undo
import ./rules/clue { Hour }
import ./rules/day { Time, nearest_hour, time_of }
import ./rules/game { Game }
import ./rules/generator { generate }
import ./rules/grid { Plot }
import ./rules/level { TownId }
import ./rules/plan { Range }

pub var town = TownId { level: :hamlet, number: 1 }
pub var current = Game(generate(@town))
pub var history = undo.History<Game>.new()
pub var selected = Plot { column: 1, row: 2 }
pub var time: Time = time_of(:morning)

pub live evidence = @current.puzzle.evidence
pub live season = @town.level.season
pub live hour = nearest_hour(@time)
pub live is_won = @current.is_won()
pub live is_untouched = @current.plan == @evidence.starting_plan()

// The plots between the selected roof and the sun of the nearest sketch.
pub live ray = @season.sun_of(@hour).crossings(@selected, @current.side())

pub fn select(plot: Plot) { @selected = plot }

pub fn move_sun(to: Time) { @time = to }

pub fn show_hour(shown: Hour) { move_sun(time_of(shown)) }

pub fn set_range(plot: Plot, range: Range) {
  @history.change(edit @current, it => it.set(plot, range))
}

pub fn reopen(plot: Plot) { set_range(plot, @evidence.starting_range(plot)) }

pub fn start_over() { @history.change(edit @current, it => it = Game(it.puzzle)) }

pub fn step_back() { @history.undo(edit @current) }

pub fn step_forward() { @history.redo(edit @current) }
