// Keeps the player's progress in the browser, where other tabs change it too.
import storage
import widgets/toasts
import ./rules/game { Game }
import ./rules/level { TownId }
import ./rules/progress { Draft, Progress, read_save }

pub const save_key = "progress"

// The slot is only written to, since after a failed save it no longer follows what's stored.
// Nothing is sent anywhere, but :unsent is the one area that outlasts a crash of the browser.
live slot = storage.slot(save_key, Progress {}, area: :unsent)

// `is_damaged` is cleared once the player has been told.
data Saved { text: Text?, progress: Progress, is_damaged: Bool = false }

// The save as this tab last saw it, and the plans that it hasn't yet managed to add.
var saved = load()
var drafts = List<Draft>()

pub live progress = @saved.progress.with_drafts(@drafts)
pub live is_due = @saved.is_damaged or not @drafts.is_empty()

fn stored_text() -> Text? { Storage.get(:unsent, save_key) }

// What the first version saved, in :local, stands in until this one has saved.
fn load() -> Saved {
  text = stored_text()
  var is_damaged = false
  for candidate in [text, Storage.get(:local, save_key)] {
    reading = read_save(candidate else continue)
    if reading.is_damaged { is_damaged = true }
    if reading.progress is some(found) { return Saved { text, progress: found, is_damaged } }
  }

  Saved { text, progress: Progress {}, is_damaged }
}

pub fn read_again() {
  if stored_text() != @saved.text { @saved = load() }
}

pub fn save(town: TownId, game: Game) {
  read_again()
  if replace(edit @saved.is_damaged, false) {
    toasts.show("Some saved progress couldn't be read.", kind: :warning, duration: 0s)
  }

  draft = Draft(town, game, @saved.progress, was_won: @progress.has_won(town))
  @drafts.retain(it => it.town != town)
  @drafts.push(draft)

  // This also sets aside a save that's damaged, and tells the player if it fails.
  @slot.set(@progress)
  if @slot.has_failed { return }
  @saved = Saved { text: stored_text(), progress: @progress }
  @drafts.clear()
}
