// Towns that wait for room, which mustn't cost any other town its plan, its win or its moves.
import json
import random
import test_tabs { BrowserTab, TabStorageArea, open_tab, wait }
import ./playing {
  after_pressing, after_visiting, build, first_win, fresh_hamlet, height, heights, make_a_move,
  open_town, played_in, solve_hamlet, town_shown,
}
import ./rules/level { Level }
import ./rules/progress { Progress }
import ./saves { is_warning, plant_moves, plant_save, stored_moves, stored_save }

with test_tabs

// One tab, with storage full.

test "the game goes on when storage is full" {
  tab = open_tab("/")
  tab.set_storage_full(true)
  for key in ["3", "right", "2"] { tab.press(key) }
  expect heights(tab) == "1–5 1–5 1 1–5 5 1–5 1–5 3 2"
}

test "a dismissed warning comes back only once a save has worked and another has failed" {
  set_time_limit(2m)
  tab = open_town("hamlet-2")
  tab.set_storage_full(true)
  build(tab, "A1=5")
  expect is_warning(tab)
  tab.click("Dismiss")
  wait(2s)
  build(tab, "B1=5")
  expect not is_warning(tab)

  tab.set_storage_full(false)
  build(tab, "A2=3")
  expect not is_warning(tab)
  tab.set_storage_full(true)
  tab.click("Next number")
  build(tab, "B1=5")
  expect is_warning(tab)
}

test "a win that couldn't be saved is kept through a new start and a change of town" {
  set_time_limit(2m)
  tab = open_town("hamlet-1")
  tab.set_storage_full(true)
  solve_hamlet(tab)
  tab.click("Start over")
  build(tab, "A1=2")
  tab.click("Village")
  tab.set_storage_full(false)
  build(tab, "A1=4")
  tab.reload()
  tab.click("Hamlet, 1 restored, 1 unaided")
  expect heights(tab) == "2 1–5 1 1–5 5 1–5 1–5 1–5 1–5"
}

test "a first win that couldn't be saved keeps its record, and going back is free" {
  set_time_limit(2m)
  tab = open_town("hamlet-1")
  tab.set_storage_full(true)
  build(tab, "A1=2")
  for label in ["Hint", "Go back 1 move", "Hint"] { tab.click(label) }
  solve_hamlet(tab)
  for label in ["Start over", "Hint"] { tab.click(label) }
  tab.set_storage_full(false)
  tab.click("Undo")
  tab.reload()
  expect first_win(tab) == "First restored with 2 hints"
}

test "moves that couldn't be saved stay with their town, and are saved once there's room" {
  set_time_limit(2m)
  tab = played_in("hamlet-1", "A1=2")
  tab.set_storage_full(true)
  build(tab, "B1=3 A2=4")
  for label in ["Village", "Hamlet", "Undo", "Village"] { tab.click(label) }
  expect is_warning(tab)
  tab.set_storage_full(false)
  tab.click("Borough")
  tab.visit("/?town=hamlet-1")
  tab.click("Redo")
  expect heights(tab).starts_with("2 3 1 4 ")
  for _ in 0..3 { tab.click("Undo") }
  expect heights(tab) == fresh_hamlet
}

test "a move that couldn't be saved is the place meanwhile, and once there's room" {
  set_time_limit(2m)
  tab = played_in("hamlet-2", "A1=5")
  tab.set_storage_full(true)
  tab.click("Next number")
  build(tab, "B1=5")
  for label in ["Previous number", "Hint"] { tab.click(label) }
  expect after_pressing(tab, "Hamlet") == "Hamlet No. 3"
  tab.set_storage_full(false)
  tab.click("Village")
  expect after_visiting(tab, "/") == "Hamlet No. 3" and height(tab, "B1") == "5"
}

test "towns that were looked at while a move waited for room aren't saved with it" {
  set_time_limit(2m)
  tab = open_town("hamlet-2")
  tab.set_storage_full(true)
  build(tab, "A1=5")
  for _ in 0..3 { tab.click("Next number") }
  tab.set_storage_full(false)
  tab.click("Next number")
  saved = json.decode<Progress>(stored_save(tab))
  expect saved.towns.map(it => it.town.slug()) == ["hamlet-2"]
}

// One tab, with room for only some of what waits.

// This is about what Chromium allows, less what the toolchain stores for itself.
const quota = 5 * 1024 * 1024 - 180

fn room_left(tab: BrowserTab) -> Int {
  quota - [TabStorageArea.local, :unsent].sum(area => {
    tab.stored_keys(area).sum(key => key.size + (tab.stored(area, key)?.size else 0))
  })
}

fn leave_room(tab: BrowserTab, characters: Int) {
  make_room(tab)
  tab.store(:local, "filler", "x".repeat(room_left(tab) - characters), is_heard: false)
}

fn make_room(tab: BrowserTab) { tab.store(:local, "filler", none, is_heard: false) }

// Returns a tab in which city 1 waits for room, and hamlet 2 has been won since.
fn win_while_a_city_waits() -> BrowserTab {
  tab = played_in("hamlet-2", "A1=5")
  leave_room(tab, 300)
  tab.click("City")
  build(tab, "B1=5")
  expect is_warning(tab)
  tab.click("Hamlet")
  build(tab, "B1=5 A2=3 A3=3 B3=1 C3=1")
  expect tab.is_visible("The town stands again") and is_warning(tab)
  tab
}

test "a win that fits is saved with its moves, though a city is waiting" {
  set_time_limit(2m)
  tab = win_while_a_city_waits()
  tab.visit("/")
  expect town_shown(tab) == "Hamlet, 1 restored, 1 unaided No. 2" and tab.is_enabled("Undo")
  tab.click("City")
  expect height(tab, "B1") == "1–7"
}

test "a city that a hamlet has overtaken is saved with its move, once there's room" {
  set_time_limit(2m)
  tab = win_while_a_city_waits()
  make_room(tab)
  tab.click("Next number")
  expect not is_warning(tab)
  tab.visit("/")
  expect town_shown(tab) == "Hamlet, 1 restored, 1 unaided No. 2"
  tab.click("City")
  expect height(tab, "B1") == "5"
  tab.click("Undo")
  expect height(tab, "B1") == "1–7" and tab.is_disabled("Undo")
}

// What a town takes in the save and on the shelf, with a little to spare for its place.
fn plan_size(level: Level) -> Int { 19 * level.side * level.side + 200 }

fn moves_size(level: Level) -> Int { 19 * level.side * level.side + 70 }

test "whatever the room and the order of play, only what doesn't fit waits, under a warning" {
  set_time_limit(3m)
  (room, is_full_at_first) = each((500, true), (700, false), (1100, true), (5000, true))
  var levels = Level.all.map(it => it), rng = random.new(room)
  rng.shuffle(edit levels)
  tab = played_in("hamlet-2", "A1=5")
  leave_room(tab, if is_full_at_first { 0 } else { room })
  for level in levels {
    tab.click(level.title)
    if level == :hamlet { tab.click("Next number") }
    make_a_move(tab)
  }

  if is_full_at_first { leave_room(tab, room) }
  tab.click("Next number")
  (left, was_warning) = (room_left(tab), is_warning(tab))
  var is_all_saved = true
  for level in levels {
    tab.visit("/?town={level.name}-{if level == :hamlet { 3 } else { 1 }}")
    expect tab.is_enabled("Start over") or left < plan_size(level)
    expect tab.is_enabled("Undo") or tab.is_disabled("Start over") or left < moves_size(level)
    if tab.is_disabled("Undo") { is_all_saved = false }
  }

  expect was_warning != is_all_saved
  tab.visit("/?town=hamlet-2")
  expect height(tab, "A1") == "5" and tab.is_enabled("Undo")
}

test "a plan that takes no more room is saved when there's none to spare" {
  set_time_limit(2m)
  tab = played_in("hamlet-2", "A1=5")
  tab.reload()
  leave_room(tab, 0)
  build(tab, "B1=2")
  expect is_warning(tab)
  tab.reload()
  expect heights(tab).starts_with("5 2 ")
}

// Several tabs, while storage fills and empties.

test "a failed save costs neither tab a move, whenever the room comes back" {
  set_time_limit(2m)
  (village, hamlet) = (open_town("village-1"), open_town("hamlet-1"))
  hamlet.set_storage_full(true)
  build(hamlet, "A1=4")
  expect is_warning(hamlet)

  // The tabs share their storage, so if it's still full, the village's save fails too.
  hamlet.set_storage_full(each(true, false))
  build(village, "A1=4")
  hamlet.set_storage_full(false)
  build(hamlet, "B1=5")
  is_still_warning = [hamlet, village].any(tab => is_warning(tab))
  for tab in [hamlet, village] { tab.reload() }
  expect heights(hamlet).starts_with("4 5 1 ") and heights(village).starts_with("4 1–6 ")
  expect not is_still_warning
}

test "a move that couldn't be saved gives way to another tab's later move on the same plot" {
  set_time_limit(2m)
  (early, late) = (open_town("hamlet-1"), open_town("hamlet-1"))
  early.set_storage_full(true)
  build(early, "A1=2 B1=5")
  early.set_storage_full(false)
  build(late, "A1=4")
  for tab in [early, late] { expect heights(tab).starts_with("4 5 1 ") }
}

test "a move that waited for room doesn't take the place from another tab's later move" {
  set_time_limit(3m)
  (early, late) = (open_town("hamlet-2"), open_town("hamlet-5"))
  early.set_storage_full(true)
  build(early, "A1=4 A1=5")
  wait(1s)
  early.set_storage_full(each(false, true))
  build(late, "A1=3")
  early.set_storage_full(false)
  for tab in [early, late] { tab.click("Village") }
  expect after_visiting(early, "/") == "Hamlet No. 5" and height(early, "A1") == "3"
  expect after_visiting(early, "/?town=hamlet-2") == "Hamlet No. 2" and height(early, "A1") == "5"
}

test "a win that two tabs' moves make between them is counted when the town is seen" {
  set_time_limit(3m)
  (early, late) = (played_in("hamlet-1", "A1=4 B1=5 A2=1 C2=4 A3=5"), open_town("hamlet-1"))
  early.set_storage_full(true)
  build(early, "B3=3")
  early.click("Village")
  early.set_storage_full(false)
  build(late, "C3=2")
  expect late.is_visible("The town stands again")
  expect after_visiting(early, "/") == "Hamlet, 1 restored, 1 unaided No. 1"
}

test "a hint counts through a new start and a reload, from any tab, and if it had to wait" {
  set_time_limit(2m)
  (is_elsewhere, is_full) = each((false, false), (true, false), (false, true), (true, true))
  tab = open_town("hamlet-1")
  asker = if is_elsewhere { open_town("hamlet-1") } else { tab }
  asker.set_storage_full(is_full)
  asker.click("Hint")
  asker.set_storage_full(false)
  build(tab, "A1=4")
  tab.click("Start over")
  tab.reload()
  solve_hamlet(tab)
  expect first_win(tab) == "First restored with 1 hint"
}

test "a waiting tab that saves over what it hasn't seen costs no tab a plan, an Undo or a hint" {
  set_time_limit(3m)
  (player, waiter) = (open_town("hamlet-2"), open_town("hamlet-2"))
  build(player, "A1=5")
  waiter.set_storage_full(true)
  for label in ["Hint", "Next number"] { waiter.click(label) }
  build(waiter, "B1=5")

  // The waiter's save is kept back, to land after the player's.
  (save_before, moves_before) = (stored_save(player), stored_moves(player))
  waiter.set_storage_full(false)
  waiter.click("Previous number")
  (late_save, late_moves) = (stored_save(player), stored_moves(player))
  waiter.close()
  plant_save(player, save_before)
  plant_moves(player, moves_before)
  player.click("Hint")
  build(player, "B1=5 A2=3 A3=3 B3=1 C3=1")
  plant_save(player, late_save)
  plant_moves(player, late_moves)

  player.reload()
  expect player.is_visible("First restored with 2 hints") and player.is_enabled("Undo")
  player.click("Next number")
  expect height(player, "B1") == "5" and player.is_enabled("Undo")
}

test "however two tabs play while storage fills and empties, every move is saved in the end" {
  set_time_limit(3m)
  (levels, plots) = (["Hamlet", "Village"], ["A1", "B1"])
  tabs = [open_town("hamlet-1"), open_town("village-1")]
  var rng = random.new(each(0..6)), shown = [0, 1], expected = [["1–5", "1–5"], ["1–6", "1–6"]]

  // Each tab has a plot of its own in both towns, so no move replaces the other's.
  for _ in 0..12 {
    player = rng.below(2)
    tabs[player].set_storage_full(rng.below(3) > 0)
    if rng.below(2) == 0 {
      shown[player] = 1 - shown[player]
      tabs[player].click(levels[shown[player]])
    } else {
      height = ["1", "2", "3", "4", "5"][rng.below(5)]
      build(tabs[player], "{plots[player]}={height}")
      expected[shown[player]][player] = height
    }
  }

  // Each tab tries again as it changes town.
  tabs[0].set_storage_full(false)
  for tab in tabs { tab.click("Borough") }
  witness = open_town("hamlet-1")
  for index, level in levels {
    witness.click(level)
    expect heights(witness).starts_with("{expected[index].join(" ")} ")
  }
}

test "however two tabs ask while storage fills and empties, every hint is counted in the end" {
  set_time_limit(3m)
  tabs = [open_town("hamlet-1"), open_town("hamlet-1")]
  var rng = random.new(each(0..3))
  for _ in 0..6 {
    asker = tabs[rng.below(2)]
    asker.set_storage_full(rng.below(3) > 0)
    for label in ["Hint", "Next number", "Previous number"] { asker.click(label) }
  }

  tabs[0].set_storage_full(false)
  solve_hamlet(tabs[0])
  for tab in tabs { expect first_win(tab) == "First restored with 6 hints" }
}
