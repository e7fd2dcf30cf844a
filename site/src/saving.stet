// Keeps the player's progress in the browser, where other tabs change it too.
import storage
import widgets/toasts
import ./rules/game { Game }
import ./rules/history { History }
import ./rules/journal { Journal, read_history, with_journal }
import ./rules/level { TownId }
import ./rules/outbox { Outbox }
import ./rules/progress { Progress, read_save }

pub const save_key = "progress"
const moves_key = "moves"

// The slots are only written to, since after a failed save one no longer follows what's stored.
// Nothing is sent anywhere, but :unsent is the one area that outlasts a crash of the browser.
live slot = storage.slot(save_key, Progress {}, area: :unsent)
live moves_slot = storage.slot(moves_key, "", from_text: read_as_is, to_text: as_is, area: :unsent)

fn as_is(text: Text) -> Text { text }

fn read_as_is(text: Str) -> Text? { text }

// `is_damaged` is cleared once the player has been told.
data Saved { text: Text?, progress: Progress, is_damaged: Bool = false }

// The save as this tab last saw it, and the plans, places and moves that it hasn't yet managed to
// add.
var saved = load()
var outbox = Outbox()
var journals = List<(TownId, Journal)>()

pub live progress = @outbox.over(@saved.progress)

fn stored_text() -> Text? { Storage.get(:unsent, save_key) }

// What the first version saved, in :local, stands in until this one has saved.
fn load() -> Saved {
  text = stored_text()
  var is_damaged = false
  for candidate in [text, Storage.get(:local, save_key)] {
    reading = read_save(candidate else continue)
    if reading.is_damaged { is_damaged = true }
    if reading.progress is some(found) { return Saved { text, progress: found, is_damaged } }
  }

  Saved { text, progress: Progress {}, is_damaged }
}

pub fn read_again() {
  if stored_text() != @saved.text { @saved = load() }
}

pub fn save_move(town: TownId, history: History) {
  read_again()
  @outbox.add(town, history.current(), @saved.progress, moved_at_ms: Clock.now().ms())
  @journals.retain(it => it.0 != town)
  @journals.push((town, Journal(history)))
  write()
}

pub fn save_hint(town: TownId, game: Game) {
  @outbox.add(town, game, @saved.progress, is_hint: true)
  write()
}

// Saves what has waited for room, and mends damage. It adds no town that's only being looked at.
pub fn catch_up(town: TownId, game: Game) {
  // Two tabs' moves can make a win between them, which neither has saved.
  is_new_win = game.is_won() and not @progress.has_won(town)
  if is_new_win or @outbox.waiting_towns().has(town) { @outbox.add(town, game, @saved.progress) }
  write()
}

fn write() {
  if @saved.is_damaged or @slot.has_failed or not @outbox.waiting_towns().is_empty() {
    save_plans()
  }

  save_moves()
}

// A slot warns until its next save works, so whatever doesn't fit is tried last.
fn save_plans() {
  if replace(edit @saved.is_damaged, false) {
    toasts.show("Some saved progress couldn't be read.", kind: :warning, duration: 0s)
  }

  towns = @outbox.waiting_towns()
  if send(towns) or towns.size == 1 { return }
  while @outbox.smallest_town(@saved.progress) is some(town) and send([town]) {}
}

// Returns false if there's no room for these towns.
fn send(towns: [TownId]) -> Bool {
  (next, rest) = @outbox.sent(towns, @saved.progress)

  // This also sets aside a save that's damaged, and tells the player if it fails.
  @slot.set(next)
  if @slot.has_failed { return false }
  @saved = Saved { text: stored_text(), progress: next }
  @outbox = rest
  true
}

fn stored_shelf() -> Text { Storage.get(:unsent, moves_key) else "" }

// A town's moves wait for its plan, since those that are stored still lead to the plan that is.
fn save_moves() {
  // If another tab has changed a plan while this tab's moves waited, that tab's moves stand.
  @journals.retain(((town, moves)) => moves.leads_to(@progress.ranges_of(town)))
  if @journals.is_empty() and @moves_slot.has_failed { @moves_slot.set(stored_shelf()) }
  loop {
    shelf = stored_shelf()
    ready = @journals.filter(((town, moves)) => moves.leads_to(@saved.progress.ranges_of(town)))
    (town, smallest) =
      ready.map(it => (it.0, with_journal(shelf, it.0, it.1))).min_by(it => it.1.size) else return
    @moves_slot.set(smallest)
    if @moves_slot.has_failed { return }
    @journals.retain(it => it.0 != town)
  }
}

pub fn history_of(town: TownId, game: Game) -> History {
  var shelf = stored_shelf()
  if @journals.first_where(it => it.0 == town) is some((_, moves))
      and moves.leads_to(game.ranges()) {
    shelf = with_journal(shelf, town, moves)
  }

  read_history(shelf, town, game)
}
