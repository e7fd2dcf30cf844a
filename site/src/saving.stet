// Keeps the player's progress in the browser, where other tabs change it too.
import storage
import widgets/toasts
import ./rules/game { Game }
import ./rules/history { History }
import ./rules/journal { Journal, read_history, with_journal }
import ./rules/level { TownId }
import ./rules/places { Move, Place }
import ./rules/progress { Draft, Progress, read_save }

pub const save_key = "progress"
const moves_key = "moves"

// The slots are only written to, since after a failed save one no longer follows what's stored.
// Nothing is sent anywhere, but :unsent is the one area that outlasts a crash of the browser.
live slot = storage.slot(save_key, Progress {}, area: :unsent)
live moves_slot = storage.slot(moves_key, "", from_text: read_as_is, to_text: as_is, area: :unsent)

fn as_is(text: Text) -> Text { text }

fn read_as_is(text: Str) -> Text? { text }

// `is_damaged` is cleared once the player has been told.
data Saved { text: Text?, progress: Progress, is_damaged: Bool = false }

// The save as this tab last saw it, and the plans, places and moves that it hasn't yet managed to
// add.
var saved = load()
var drafts = List<Draft>()
var new_places = List<Move>()
var journals = List<(TownId, Journal)>()

pub live progress = @saved.progress.with_drafts(@drafts).with_moves(@new_places)

fn stored_text() -> Text? { Storage.get(:unsent, save_key) }

// What the first version saved, in :local, stands in until this one has saved.
fn load() -> Saved {
  text = stored_text()
  var is_damaged = false
  for candidate in [text, Storage.get(:local, save_key)] {
    reading = read_save(candidate else continue)
    if reading.is_damaged { is_damaged = true }
    if reading.progress is some(found) { return Saved { text, progress: found, is_damaged } }
  }

  Saved { text, progress: Progress {}, is_damaged }
}

pub fn read_again() {
  if stored_text() != @saved.text { @saved = load() }
}

pub fn save(town: TownId, game: Game, is_hint: Bool = false) {
  read_again()
  waiting = copy @drafts.first_where(it => it.town == town)
  draft = Draft(town, game, @saved.progress, waiting: waiting, is_hint: is_hint)
  @drafts.retain(it => it.town != town)
  @drafts.push(draft)
  write()
}

// Saves what has waited for room, and mends damage. It adds no town that's only being looked at.
pub fn catch_up(town: TownId, game: Game) {
  // Two tabs' moves can make a win between them, which neither has saved.
  is_new_win = game.is_won() and not @progress.has_won(town)
  if is_new_win or @drafts.any(it => it.town == town) {
    save(town, game)
  } else if @saved.is_damaged or @slot.has_failed or not @drafts.is_empty() {
    write()
  } else {
    save_moves()
  }
}

fn write() {
  if replace(edit @saved.is_damaged, false) {
    toasts.show("Some saved progress couldn't be read.", kind: :warning, duration: 0s)
  }

  // This also sets aside a save that's damaged, and tells the player if it fails.
  @slot.set(@progress)
  if @slot.has_failed { return }
  @saved = Saved { text: stored_text(), progress: @progress }
  @drafts.clear()
  @new_places.clear()
  save_moves()
}

// The next save takes these moves with it, and makes the town its size's place.
pub fn note_moves(town: TownId, history: History) {
  move = Move { place: Place { town, moved_at_ms: Clock.now().ms() }, seen: @progress.places() }
  @new_places.retain(it => it.place.town.level != town.level)
  @new_places.push(move)
  @journals.retain(it => it.0 != town)
  @journals.push((town, Journal(history)))
}

// Moves wait for their plans, since those that are stored still lead to the plans that are.
fn save_moves() {
  if @journals.is_empty() or not @drafts.is_empty() { return }
  @moves_slot.set(newest_shelf())
  if not @moves_slot.has_failed { @journals.clear() }
}

pub fn history_of(town: TownId, game: Game) -> History { read_history(newest_shelf(), town, game) }

// If another tab has changed a plan while this tab's moves waited, that tab's moves stand.
fn newest_shelf() -> Text {
  var shelf = Storage.get(:unsent, moves_key) else ""
  for (town, moves) in @journals {
    if moves.leads_to(@progress.ranges_of(town)) { shelf = with_journal(shelf, town, moves) }
  }

  shelf
}
