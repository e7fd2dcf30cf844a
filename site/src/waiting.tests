// Towns that wait for room, which mustn't cost any other town its plan, its win or its moves.
import random
import test_tabs { BrowserTab, TabStorageArea, wait }
import ./playing { build, height, heights, make_a_move, open_town, played_in, town_shown }
import ./rules/level { Level }
import ./saves { is_warning, plant_moves, plant_save, stored_moves, stored_save }

with test_tabs

// This is about what Chromium allows, less what the toolchain stores for itself.
const quota = 5 * 1024 * 1024 - 180

fn room_left(tab: BrowserTab) -> Int {
  quota - [TabStorageArea.local, :unsent].sum(area => {
    tab.stored_keys(area).sum(key => key.size + (tab.stored(area, key)?.size else 0))
  })
}

fn leave_room(tab: BrowserTab, characters: Int) {
  make_room(tab)
  tab.store(:local, "filler", "x".repeat(room_left(tab) - characters), is_heard: false)
}

fn make_room(tab: BrowserTab) { tab.store(:local, "filler", none, is_heard: false) }

test "a dismissed warning comes back only once a save has worked and another has failed" {
  set_time_limit(2m)
  tab = open_town("hamlet-2")
  tab.set_storage_full(true)
  build(tab, "A1=5")
  expect is_warning(tab)
  tab.click("Dismiss")
  wait(2s)
  build(tab, "B1=5")
  expect not is_warning(tab)

  tab.set_storage_full(false)
  build(tab, "A2=3")
  expect not is_warning(tab)
  tab.set_storage_full(true)
  tab.click("Next number")
  build(tab, "B1=5")
  expect is_warning(tab)
}

// Returns a tab in which city 1 waits for room, and hamlet 2 has been won since.
fn win_while_a_city_waits() -> BrowserTab {
  tab = played_in("hamlet-2", "A1=5")
  leave_room(tab, 300)
  tab.click("City")
  build(tab, "B1=5")
  expect is_warning(tab)
  tab.click("Hamlet")
  build(tab, "B1=5 A2=3 A3=3 B3=1 C3=1")
  expect tab.is_visible("The town stands again") and is_warning(tab)
  tab
}

test "a win that fits is saved with its moves, though a city is waiting" {
  set_time_limit(2m)
  tab = win_while_a_city_waits()
  tab.visit("/")
  expect town_shown(tab) == "Hamlet, 1 restored, 1 unaided No. 2" and tab.is_enabled("Undo")
  tab.click("City")
  expect height(tab, "B1") == "1–7"
}

test "a city that a hamlet has overtaken is saved with its move, once there's room" {
  set_time_limit(2m)
  tab = win_while_a_city_waits()
  make_room(tab)
  tab.click("Next number")
  expect not is_warning(tab)
  tab.visit("/")
  expect town_shown(tab) == "Hamlet, 1 restored, 1 unaided No. 2"
  tab.click("City")
  expect height(tab, "B1") == "5"
  tab.click("Undo")
  expect height(tab, "B1") == "1–7" and tab.is_disabled("Undo")
}

// What a town takes in the save and on the shelf, with a little to spare for its place.
fn plan_size(level: Level) -> Int { 19 * level.side * level.side + 200 }

fn moves_size(level: Level) -> Int { 19 * level.side * level.side + 70 }

test "whatever the room and the order of play, only what doesn't fit waits, under a warning" {
  set_time_limit(3m)
  (room, is_full_at_first) = each((500, true), (700, false), (1100, true), (5000, true))
  var levels = Level.all.map(it => it), rng = random.new(room)
  rng.shuffle(edit levels)
  tab = played_in("hamlet-2", "A1=5")
  leave_room(tab, if is_full_at_first { 0 } else { room })
  for level in levels {
    tab.click(level.title)
    if level == :hamlet { tab.click("Next number") }
    make_a_move(tab)
  }

  if is_full_at_first { leave_room(tab, room) }
  tab.click("Next number")
  (left, was_warning) = (room_left(tab), is_warning(tab))
  var is_all_saved = true
  for level in levels {
    tab.visit("/?town={level.name}-{if level == :hamlet { 3 } else { 1 }}")
    expect tab.is_enabled("Start over") or left < plan_size(level)
    expect tab.is_enabled("Undo") or tab.is_disabled("Start over") or left < moves_size(level)
    if tab.is_disabled("Undo") { is_all_saved = false }
  }

  expect was_warning != is_all_saved
  tab.visit("/?town=hamlet-2")
  expect height(tab, "A1") == "5" and tab.is_enabled("Undo")
}

// What was stored before a save is what a tab that has missed it would write back.
test "a tab puts back its moves if another overwrites them, even ones that left the plan as it was" {
  set_time_limit(2m)
  tab = played_in("hamlet-2", "A1=5")
  stale = stored_moves(tab)
  build(tab, "B1=2")
  is_undone = each(false, true)
  if is_undone { tab.click("Undo") }
  plant_moves(tab, stale)
  tab.reload()
  expect tab.is_enabled("Undo") and tab.is_enabled("Redo") == is_undone
}

test "a waiting tab that saves over what it hasn't seen costs no tab a plan, an Undo or a hint" {
  set_time_limit(3m)
  (player, waiter) = (open_town("hamlet-2"), open_town("hamlet-2"))
  build(player, "A1=5")
  waiter.set_storage_full(true)
  for label in ["Hint", "Next number"] { waiter.click(label) }
  build(waiter, "B1=5")

  // The waiter's save is kept back, to land after the player's.
  keys = ["progress", "moves"]
  before = keys.map(it => player.stored(:unsent, it))
  waiter.set_storage_full(false)
  waiter.click("Previous number")
  late = keys.map(it => player.stored(:unsent, it))
  waiter.close()
  for index, key in keys { player.store(:unsent, key, before[index]) }
  player.click("Hint")
  build(player, "B1=5 A2=3 A3=3 B3=1 C3=1")
  for index, key in keys { player.store(:unsent, key, late[index]) }

  player.reload()
  expect player.is_visible("First restored with 2 hints") and player.is_enabled("Undo")
  player.click("Next number")
  expect height(player, "B1") == "5" and player.is_enabled("Undo")
}

test "a move undoes no move that another tab has saved, though it hasn't yet been heard of" {
  tab = played_in("hamlet-2", "A1=5")
  save = stored_save(tab)
  theirs = save.replace(`5,"high":5},{"low":1`, `5,"high":5},{"low":4`)
  plant_save(tab, theirs, is_heard: false)
  build(tab, "A2=3")
  tab.reload()
  expect heights(tab).starts_with("5 4–5 3 3 ")
}

test "a plan that takes no more room is saved when there's none to spare" {
  set_time_limit(2m)
  tab = played_in("hamlet-2", "A1=5")
  tab.reload()
  leave_room(tab, 0)
  build(tab, "B1=2")
  expect is_warning(tab)
  tab.reload()
  expect heights(tab).starts_with("5 2 ")
}
