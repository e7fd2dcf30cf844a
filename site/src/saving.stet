// Keeps the player's progress in the browser, where other tabs change it too.
import storage
import widgets/toasts
import ./rules/game { Game }
import ./rules/history { History }
import ./rules/level { TownId }
import ./rules/outbox { Outbox }
import ./rules/progress { Progress }
import ./rules/rescue { read_save }
import ./rules/shelf { OwnLines, Shelf }

pub const save_key = "progress"
pub const moves_key = "moves"

// The slots are only written to, since after a failed save one no longer follows what's stored.
// Nothing is sent anywhere, but :unsent is the one area that outlasts a crash of the browser.
live slot = storage.slot(save_key, Progress {}, area: :unsent)
live moves_slot = storage.slot(moves_key, "", from_text: read_as_is, to_text: as_is, area: :unsent)

fn as_is(text: Text) -> Text { text }

fn read_as_is(text: Str) -> Text? { text }

// `is_damaged` is cleared once the player has been told.
data Saved { text: Text?, progress: Progress, is_damaged: Bool = false }

// The save as this tab last saw it, and the plans and places that it's adding.
var saved = load()
var outbox = Outbox(100_000_000 + Random.below(800_000_000))

var own_lines = OwnLines()

live waiting_towns = @outbox.waiting_towns(@saved.progress)
pub live progress = @outbox.over(@saved.progress)

fn stored_text() -> Text? { Storage.get(:unsent, save_key) }

// What the first version saved, in :local, stands in until this one has saved.
fn load() -> Saved {
  text = stored_text()
  var is_damaged = false
  for candidate in [text, Storage.get(:local, save_key)] {
    reading = read_save(candidate else continue)
    if reading.is_damaged { is_damaged = true }
    if reading.progress is some(found) { return Saved { text, progress: found, is_damaged } }
  }

  Saved { text, progress: Progress {}, is_damaged }
}

pub fn read_again() {
  if stored_text() == @saved.text { return }
  found = load()
  @outbox.follow(@saved.progress, found.progress, Clock.now().ms())
  @saved = found
}

// A change is noted against the save that the plan on show came from, so that it undoes nothing
// that this tab hasn't yet heard of.
pub fn note_move(town: TownId, history: History) {
  @outbox.add_move(town, history.current(), @saved.progress, Clock.now().ms())
  @own_lines.add(town, history, stored_shelf(), Clock.now().ms())
}

pub fn note_hint(town: TownId, game: Game) { @outbox.add_hint(town, game, @saved.progress) }

// Saves whatever fits, and mends damage.
pub fn save_plans(town: TownId, game: Game, is_by_player: Bool = false) {
  @outbox.refresh(town, game, @saved.progress)
  if @waiting_towns.is_empty() and not @saved.is_damaged and not @slot.has_failed { return }
  if replace(edit @saved.is_damaged, false) {
    toasts.show("Some saved progress couldn't be read.", kind: :warning, duration: 0s)
  }

  // A slot warns until its next save works, so whatever doesn't fit is tried last.
  if @waiting_towns.size != 1 and send(@waiting_towns, true) { return }
  send_each(true)

  // A plan that only just fits goes without its receipt, unless other tabs are likely to be saving.
  if is_by_player { send_each(false) }
}

fn send_each(with_receipts: Bool) {
  while @outbox.smallest_town(@saved.progress, Clock.now().ms(), with_receipts) is some(town) {
    if not send([town], with_receipts) { return }
  }
}

// Returns false if there's no room for these towns.
fn send(towns: [TownId], with_receipts: Bool) -> Bool {
  sending = @outbox.send(towns, @saved.progress, Clock.now().ms(), with_receipts)

  // This also sets aside a save that's damaged, and tells the player if it fails.
  @slot.set(sending.save)
  if @slot.has_failed { return false }
  @saved = Saved { text: stored_text(), progress: sending.save }
  @outbox = sending.outbox
  true
}

fn stored_shelf() -> Shelf { Shelf.read(Storage.get(:unsent, moves_key) else "") }

pub fn save_moves() {
  var shelf = stored_shelf()
  loop {
    @own_lines.forget_outdated(shelf, @progress)
    shelf = @own_lines.next_shelf(shelf, @saved.progress) else break
    @moves_slot.set(shelf.text)
    if @moves_slot.has_failed { return }
  }

  // This ends a warning about moves that another tab has since replaced.
  if @moves_slot.has_failed { @moves_slot.set(shelf.text) }
}

pub fn history_of(town: TownId, game: Game) -> History {
  @own_lines.history_of(town, game, stored_shelf(), @progress)
}
