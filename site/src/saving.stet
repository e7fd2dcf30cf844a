// Keeps the player's progress in the browser, where other tabs change it too.
//
// A move or a hint is first noted in this tab. Then `catch_up` reads what other tabs have saved,
// saves the plans, and last saves the moves that lead to them. What doesn't fit waits for next
// time.
//
// Any tab may overwrite what this one has saved, and the two things that are stored are put back in
// different ways. Plans and hints are merged into the save, so a tab can't see whether its own are
// there, and would count a hint twice if it sent them again to be sure. So they go with receipts
// (rules/outbox.stet). A town's moves are one whole line, which a tab can simply look for
// (rules/shelf.stet).
import storage
import widgets/toasts
import ./rules/game { Game }
import ./rules/history { History }
import ./rules/level { TownId }
import ./rules/outbox { Outbox, Signing }
import ./rules/progress { Progress }
import ./rules/puzzle { Puzzle }
import ./rules/rescue { read_save }
import ./rules/shelf { OwnLines, Shelf }

const save_key = "progress"
const moves_key = "moves"

// The slots are only written to, since after a failed save one no longer follows what's stored.
// Nothing is sent anywhere, but :unsent is the one area that outlasts a crash of the browser.
live slot = storage.slot(save_key, Progress {}, area: :unsent)
live moves_slot = storage.slot(moves_key, "", from_text: read_as_is, to_text: as_is, area: :unsent)

fn as_is(text: Text) -> Text { text }

fn read_as_is(text: Str) -> Text? { text }

data Saved { text: Text?, progress: Progress, is_damaged: Bool = false, is_reported: Bool = false }

// The save as this tab last saw it, and the plans, places and moves that it's adding.
var saved = load()
var outbox = Outbox(100_000_000 + Random.below(800_000_000))
var own_lines = OwnLines()

live waiting_towns = @outbox.waiting_towns(@saved.progress)
pub live progress = @outbox.over(@saved.progress)

// A town's plan as it was left, with any moves that are kept for it.
pub fn resume(town: TownId, puzzle: Puzzle) -> History {
  @own_lines.history_of(town, game_in(town, puzzle), stored_shelf(), @progress)
}

// This and the next two return the town's game, which another tab may have changed.
//
// A move or a hint is noted before the save is read again. It's then a change to the save that the
// plan on show came from, and undoes nothing that this tab hasn't yet heard of.
pub fn save_move(town: TownId, history: History) -> Game {
  game = history.current()
  @outbox.add_move(town, game, @saved.progress, Clock.now().ms())
  @own_lines.add(town, history, stored_shelf(), Clock.now().ms())
  catch_up(town, game.puzzle)
}

pub fn save_hint(town: TownId, game: Game) -> Game {
  @outbox.add_hint(town, game, @saved.progress)
  catch_up(town, game.puzzle)
}

// This is also worth calling when nothing has been played, since there may be room again for what
// this tab couldn't save, or damage to mend.
pub fn catch_up(town: TownId, puzzle: Puzzle) -> Game {
  game = merge_other_tabs(town, puzzle)
  report_damage()

  // A plan that only just fits goes without its receipt.
  if not save_plans() { _ = send_each(:without_receipts) }
  save_shelf()
  game
}

// Catches up whenever another tab saves, and hands over the open town's game.
pub helper other_tabs(town: TownId, puzzle: Puzzle, on.heard: Game) {
  live plans = storage.watch(save_key, on.outside_change: hear_of_plans())
  live moves = storage.watch(moves_key, on.outside_change: hear_of_moves())
  var times_heard = 0

  // Every waiting tab hears at once, and they may overwrite each other, so no plan goes without its
  // receipt here.
  fn hear_of_plans() {
    on.heard(merge_other_tabs(town, puzzle))
    report_damage()
    _ = save_plans()
    @times_heard += 1
  }

  fn hear_of_moves() {
    read_again()
    on.heard(game_in(town, puzzle))
    save_shelf()
  }

  // The other tab's moves follow its plans, and it may be closed before it could put them back. So
  // this tab's wait until those are heard of, or for a moment if there are none. Unlike an action,
  // a task sees the town that's open when its wait ends.
  task wait_for_moves {
    run while @times_heard > 0
    restart on @times_heard

    await sleep(200ms)
    hear_of_moves()
  }
}

fn game_in(town: TownId, puzzle: Puzzle) -> Game { Game.resumed(puzzle, @progress.ranges_of(town)) }

fn stored_text() -> Text? { Storage.get(:unsent, save_key) }

fn stored_shelf() -> Shelf { Shelf.read(Storage.get(:unsent, moves_key) else "") }

// What the first version saved, in :local, stands in until this one has saved.
fn load() -> Saved {
  text = stored_text()
  var is_damaged = false
  for candidate in [text, Storage.get(:local, save_key)] {
    reading = read_save(candidate else continue)
    if reading.is_damaged { is_damaged = true }
    if reading.progress is some(found) { return Saved { text, progress: found, is_damaged } }
  }

  Saved { text, progress: Progress {}, is_damaged }
}

fn read_again() {
  if stored_text() == @saved.text { return }
  found = load()
  @outbox.follow(@saved.progress, found.progress, Clock.now().ms())
  @saved = found
}

// Brings the open town up to date with the save, and returns its game.
fn merge_other_tabs(town: TownId, puzzle: Puzzle) -> Game {
  read_again()
  game = game_in(town, puzzle)
  @outbox.refresh(town, game, @saved.progress)
  game
}

fn report_damage() {
  if not @saved.is_damaged or @saved.is_reported { return }
  @saved.is_reported = true
  toasts.show("Some saved progress couldn't be read.", kind: :warning, duration: 0s)
}

// This and the next two return false if something didn't fit.
fn save_plans() -> Bool {
  // With no town to add, writing the save can still mend its damage, or end a warning.
  if @waiting_towns.is_empty() {
    return if @saved.is_damaged or @slot.has_failed { send([], :with_receipts) } else { true }
  }

  // Several towns take only one write if they all fit.
  if @waiting_towns.size > 1 and send(@waiting_towns, :with_receipts) { return true }
  send_each(:with_receipts)
}

// The smallest go first. A slot warns until its next save works, so what doesn't fit has to be
// last.
fn send_each(signing: Signing) -> Bool {
  while @outbox.smallest_town(@saved.progress, Clock.now().ms(), signing) is some(town) {
    if not send([town], signing) { return false }
  }

  true
}

fn send(towns: [TownId], signing: Signing) -> Bool {
  sending = @outbox.send(towns, @saved.progress, Clock.now().ms(), signing)

  // This also sets aside a save that's damaged, and tells the player if it fails.
  @slot.set(sending.save)
  if @slot.has_failed { return false }
  @saved = Saved { text: stored_text(), progress: sending.save }
  @outbox = sending.outbox
  true
}

fn save_shelf() {
  var shelf = stored_shelf()
  loop {
    @own_lines.forget_outdated(shelf, @progress)
    shelf = @own_lines.next_shelf(shelf, @saved.progress) else break
    @moves_slot.set(shelf.text)
    if @moves_slot.has_failed { return }
  }

  // This ends a warning about moves that another tab has since replaced.
  if @moves_slot.has_failed { @moves_slot.set(shelf.text) }
}
