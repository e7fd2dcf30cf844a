// The game that's being played, and what the player is looking at.
import router
import widgets/toasts
import ./rules/clue { Clue, Hour }
import ./rules/day { Time, dusk, hour_at, nearest_hour, time_of }
import ./rules/game { Game, Hint }
import ./rules/generator { generate }
import ./rules/grid { Plot }
import ./rules/history { History, Slip }
import ./rules/level { Level, TownId }
import ./rules/plan { Bound, Range }
import ./saving

// What the address asked for as the page opened.
var link = router.query("town")

pub var town = TownId.from_slug(@link else "") else saving.progress.latest()
pub var history = saving.resume(@town, generate(@town))
pub live current = @history.current()
pub var selected = @current.first_marked_roof()
pub var time: Time = time_of(:morning)

// A hint says little until the player asks for more.
pub var hint: Hint? = none
pub var is_hint_explained = false

// The move that going back has just undone, which is named until the next hint or change.
pub var slip: Slip? = none

// The bound that ">" or "<" has begun on the selected plot, while it waits for its digit.
pub var awaited: Bound? = none

live other_tabs = saving.other_tabs(@town, @current.puzzle, on.heard: follow(value))

pub live evidence = @current.puzzle.evidence
pub live season = @evidence.season
pub live hour = nearest_hour(@time)
pub live selected_mark = @evidence.mark_on(@selected, @hour)
pub live is_won = @current.is_won()
pub live is_untouched = @current.plan == @evidence.starting_plan()

// The towers that could shade the selected roof in the nearest sketch, and what its mark says of
// them.
pub live ray =
  @evidence.sun_of(@hour).crossings_in_reach(@selected, @evidence.side(), @evidence.tallest)

pub live margins = @selected_mark.map(it => it.margins(@evidence.side(), @evidence.tallest)) else []

// What's proved of a hint holds only for the plan that it was worked out from.
tested claim @hint is none or @hint == @current.hint()
tested claim @slip is none or (@hint is none and @current.first_mistake() is none)
tested claim @selected.is_within(@current.side())
tested claim @awaited is none or not @evidence.is_given(@selected)

pub fn open(id: TownId) {
  if id == @town { return }
  @town = id
  take_up(saving.resume(id, generate(id)))
  select(@current.first_marked_roof())
  show_hour(:morning)
}

pub fn open_level(chosen: Level) {
  // The latest move may be one that this tab hasn't yet heard of.
  follow(saving.catch_up(@town, @current.puzzle))
  open(saving.progress.latest_at(chosen))
}

fn take_up(take other: History) {
  play_day.stop()
  @history = other
  @hint = none
  @slip = none
  end_wait()
}

// The address names the town, so that it can be sent to a friend.
task remember_town {
  restart on @town

  router.replace("?town={@town.slug()}")
  follow(saving.catch_up(@town, @current.puzzle))
}

task report_bad_link {
  if @link is some(slug) and TownId.from_slug(slug) is none {
    toasts.show(
      "That link names no town, so {@town.level.title} No. {@town.number} was opened instead.",
      kind: :warning,
      duration: 0s,
    )
  }
}

// Saving hands back the open town's game, which differs from this tab's if another has moved there.
// The history is then dropped, since Undo would otherwise erase the other tab's work.
fn follow(take saved: Game) {
  if saved.plan != @current.plan { take_up(History(saved)) }
}

pub fn select(plot: Plot) {
  if plot != @selected { end_wait() }
  @selected = plot
}

pub fn wait_for_digit(bound: Bound) {
  if not @evidence.is_given(@selected) { @awaited = bound }
}

pub fn end_wait() { @awaited = none }

pub fn move_sun(to: Time) {
  play_day.stop()
  @time = to
}

// Takes the sun from dawn to dusk, lingering at each sketch.
pub action play_day() {
  restart if running

  for moment in 0..=dusk {
    @time = moment
    await sleep(if moment == 0 or hour_at(moment) is not none { 900ms } else { 130ms })
  }
}

pub fn show_hour(shown: Hour) { move_sun(time_of(shown)) }

pub fn set_range(plot: Plot, range: Range) {
  var next = @current
  next.set(plot, range)
  advance_to(next)
}

pub fn reopen(plot: Plot) { set_range(plot, @evidence.starting_range(plot)) }

pub fn start_over() { advance_to(Game(@current.puzzle)) }

fn advance_to(take next: Game) {
  if next.plan == @current.plan { return }
  @history.record(next)
  after_change()
  if @is_won { play_day() }
}

pub fn step_back() {
  if @history.undo() { after_change() }
}

pub fn step_forward() {
  if @history.redo() { after_change() }
}

pub fn go_back() {
  found = @history.go_back() else return
  after_change(slip: found)
  select(found.plot)
}

fn after_change(slip: Slip? = none) {
  play_day.stop()
  @hint = none
  @slip = slip
  end_wait()
  follow(saving.save_move(@town, @history))
}

pub fn ask_for_hint() {
  follow(saving.save_hint(@town, @current))
  @hint = @current.hint()
  @is_hint_explained = false
  @slip = none
  if @hint is some(:step(step)) { turn_to(step.clue) }
}

pub fn explain_hint() {
  offered = @hint else return
  @is_hint_explained = true
  match offered {
    :mistake(plot) => select(plot)
    :step(step) => turn_to(step.clue)
  }
}

fn turn_to(mark: Clue) {
  select(mark.roof)
  show_hour(mark.hour)
}

pub fn follow_hint() {
  offered = @hint else return
  match offered {
    :mistake(plot) => reopen(plot)
    :step(step) => set_range(step.plot, step.range)
  }
}
