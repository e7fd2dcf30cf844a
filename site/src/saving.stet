// Keeps the player's progress in the browser, where other tabs change it too.
import storage
import ./rules/game { Game }
import ./rules/level { TownId }
import ./rules/progress { Draft, Progress }

pub const save_key = "progress"

// The slot is only written to, since after a failed save it no longer follows what's stored.
// Nothing is sent anywhere, but :unsent is the one area that outlasts a crash of the browser.
live slot = storage.slot(save_key, Progress {}, area: :unsent)

// The save as this tab last saw it, and the plans that it hasn't yet managed to add.
var saved_text = Storage.get(:unsent, save_key)
var saved = load(@saved_text)
var drafts = List<Draft>()

pub live progress = @saved.with_drafts(@drafts)
pub live is_behind = not @drafts.is_empty()

// What the first version saved stands in until this one has saved.
fn load(text: Str?) -> Progress {
  Progress.from_save(text else "")
    else Progress.from_save(Storage.get(:local, save_key) else "")
    else Progress {}
}

pub fn read_again() {
  text = Storage.get(:unsent, save_key)
  if text == @saved_text { return }
  @saved = load(text)
  @saved_text = text
}

pub fn save(town: TownId, game: Game) {
  read_again()
  draft = Draft(town, game, @saved, was_won: @progress.has_won(town))
  @drafts.retain(it => it.town != town)
  @drafts.push(draft)

  @slot.set(@progress)
  if @slot.has_failed { return }
  @saved = @progress
  @saved_text = Storage.get(:unsent, save_key)
  @drafts.clear()
}
