import json
import random
import test_tabs { TabStorageArea, css, open_tab }
import ./playing {
  build, cell, fresh_hamlet, heights, make_a_move, open_town, solve_hamlet, town_shown,
}
import ./rules/progress { Progress }
import ./saves { is_warning, plant_save, stored_save }

with test_tabs

test "each town keeps its plan through a change of town and a reload" {
  tab = open_tab("/")
  build(tab, "A1=2")
  tab.click("Village")
  tab.click("Next number")
  expect tab.count(css(".cell")) == 16 and tab.is_disabled("Undo")
  tab.reload()
  expect town_shown(tab) == "Village No. 2" and tab.address() == "/?town=village-2"
  tab.click(cell("D4"))
  tab.click("Hamlet")
  expect heights(tab) == "2 1–5 1 1–5 5 1–5 1–5 1–5 1–5"
  expect tab.count(css(".cell[aria-pressed=true]")) == 1
}

test "choosing the level that's open loses nothing" {
  tab = open_tab("/")
  build(tab, "A1=2")
  tab.click("Hamlet")
  expect tab.is_enabled("Undo") and tab.is_disabled("Previous number")
}

test "choosing the level that's open loses nothing, though another tab has another town of it" {
  set_time_limit(2m)
  tab = open_tab("/")
  build(tab, "A1=2")
  tab.click("Start over")
  _ = open_tab("/?town=hamlet-7")
  tab.click("Hamlet")
  expect town_shown(tab) == "Hamlet No. 1"
  tab.click("Undo")
  expect heights(tab) == "2 1–5 1 1–5 5 1–5 1–5 1–5 1–5"
}

test "a win is counted once, and stays when the town is played again" {
  set_time_limit(2m)
  tab = open_tab("/")
  solve_hamlet(tab)
  for label in ["Undo", "Redo", "Next town", "Previous number", "Start over"] { tab.click(label) }
  expect town_shown(tab) == "Hamlet, 1 restored, 1 unaided No. 1" and tab.is_visible("Village")
}

test "a town that a link opened is still there after a look at another level, once it's moved in" {
  (is_moved, expected) = each((false, "Hamlet No. 1"), (true, "Hamlet No. 70"))
  tab = open_tab("/?town=hamlet-70")
  if is_moved { make_a_move(tab) }
  tab.click("Village")
  tab.click("Hamlet")
  expect town_shown(tab) == expected
}

test "each kind of change is saved" {
  set_time_limit(2m)
  tab = open_tab("/")
  tab.type("At most", "4")
  build(tab, "A1=2")
  for (presses, expected) in [
    ("Undo,Redo", "2 1–5 1 1–5 5 1–5 1–5 1–4 1–5"),
    ("Hint,Tell me more,Erase A1", "1–5 1–5 1 1–5 5 1–5 1–5 1–4 1–5"),
    ("Exactly 3,Undo", "1–5 1–5 1 1–5 5 1–5 1–5 1–4 1–5"),
    ("Start over", fresh_hamlet),
  ] {
    for label in presses.split(',') { tab.click(label) }
    tab.reload()
    expect heights(tab) == expected
  }
}

// Of the areas, only :unsent is put back after a crash. slow/killed_browser.py tries a real one.
test "no plan, win or choice of town relies on storage that a crash can take" {
  set_time_limit(2m)
  tab = open_tab("/")
  solve_hamlet(tab)
  tab.click("Next town")
  build(tab, "A1=2")
  played = heights(tab)

  for area in TabStorageArea.all.filter(it => it != :unsent) {
    for key in tab.stored_keys(area) { tab.store(area, key, none, is_heard: false) }
  }

  tab.visit("/")
  expect town_shown(tab) == "Hamlet, 1 restored, 1 unaided No. 2" and heights(tab) == played
  tab.click("Previous number")
  expect tab.is_visible("The town stands again")
}

test "the game goes on when storage is full" {
  tab = open_tab("/")
  tab.set_storage_full(true)
  for key in ["3", "right", "2"] { tab.press(key) }
  expect heights(tab) == "1–5 1–5 1 1–5 5 1–5 1–5 3 2"
}

test "a failed save costs neither tab a move, whenever the room comes back" {
  set_time_limit(2m)
  (village, hamlet) = (open_town("village-1"), open_town("hamlet-1"))
  hamlet.set_storage_full(true)
  build(hamlet, "A1=4")
  expect is_warning(hamlet)

  // The tabs share their storage, so if it's still full, the village's save fails too.
  hamlet.set_storage_full(each(true, false))
  build(village, "A1=4")
  hamlet.set_storage_full(false)
  build(hamlet, "B1=5")
  is_still_warning = [hamlet, village].any(tab => is_warning(tab))
  for tab in [hamlet, village] { tab.reload() }
  expect heights(hamlet).starts_with("4 5 1 ") and heights(village).starts_with("4 1–6 ")
  expect not is_still_warning
}

test "however two tabs play while storage fills and empties, every move is saved in the end" {
  set_time_limit(3m)
  (levels, plots) = (["Hamlet", "Village"], ["A1", "B1"])
  tabs = [open_town("hamlet-1"), open_town("village-1")]
  var rng = random.new(each(0..6)), shown = [0, 1], expected = [["1–5", "1–5"], ["1–6", "1–6"]]

  // Each tab has a plot of its own in both towns, so no move replaces the other's.
  for _ in 0..12 {
    player = rng.below(2)
    tabs[player].set_storage_full(rng.below(3) > 0)
    if rng.below(2) == 0 {
      shown[player] = 1 - shown[player]
      tabs[player].click(levels[shown[player]])
    } else {
      height = ["1", "2", "3", "4", "5"][rng.below(5)]
      build(tabs[player], "{plots[player]}={height}")
      expected[shown[player]][player] = height
    }
  }

  // Each tab tries again as it changes town.
  tabs[0].set_storage_full(false)
  for tab in tabs { tab.click("Borough") }
  witness = open_town("hamlet-1")
  for index, level in levels {
    witness.click(level)
    expect heights(witness).starts_with("{expected[index].join(" ")} ")
  }
}

test "a win that couldn't be saved is kept through a new start and a change of town" {
  set_time_limit(2m)
  tab = open_town("hamlet-1")
  tab.set_storage_full(true)
  solve_hamlet(tab)
  tab.click("Start over")
  build(tab, "A1=2")
  tab.click("Village")
  tab.set_storage_full(false)
  build(tab, "A1=4")
  tab.reload()
  tab.click("Hamlet, 1 restored, 1 unaided")
  expect heights(tab) == "2 1–5 1 1–5 5 1–5 1–5 1–5 1–5"
}

test "a move that couldn't be saved gives way to another tab's later move on the same plot" {
  set_time_limit(2m)
  (early, late) = (open_town("hamlet-1"), open_town("hamlet-1"))
  early.set_storage_full(true)
  build(early, "A1=2 B1=5")
  early.set_storage_full(false)
  build(late, "A1=4")
  for tab in [early, late] { expect heights(tab).starts_with("4 5 1 ") }
}

test "a save keeps a town that this tab hasn't yet heard of" {
  tab = open_town("hamlet-1")
  var theirs = Progress {}
  theirs.record(TownId { level: :village, number: 1 }, [Range { low: 3, high: 4 }], true)
  plant_save(tab, json.encode(theirs), is_heard: false)
  build(tab, "A1=2")
  tab.reload()
  tab.click("Village, 1 restored")
  expect heights(tab).starts_with("3–4 ")
}

test "tabs share a town's plan, and leave each other's towns alone" {
  set_time_limit(2m)
  (one, two, three) = (open_tab("/"), open_tab("/"), open_tab("/?town=village-1"))
  build(three, "A1=4")
  build(one, "A1=2")
  build(two, "B1=3")
  expect heights(one) == "2 3 1 1–5 5 1–5 1–5 1–5 1–5" and one.is_disabled("Undo")
  expect town_shown(three) == "Village No. 1" and three.is_enabled("Undo")
  three.reload()
  expect heights(three).starts_with("4 1–6")
}

test "whichever other town was saved last without a move, pressing what's already chosen changes nothing" {
  set_time_limit(3m)
  here = each(Level.hamlet, Level.village, Level.borough, Level.city)
  tab = open_town("{here.name}-2")
  for _ in 0..3 { tab.click(css("#hint")) }
  expect tab.is_enabled("Undo")

  before = tab.screen()
  for elsewhere in Level.all {
    var theirs = json.decode<Progress>(stored_save(tab))
    theirs.record(TownId { level: elsewhere, number: 3 }, [], false)
    plant_save(tab, json.encode(theirs))
    for group in [".levels", ".sketches", ".board"] {
      tab.click(css("{group} [aria-pressed=true]"))
      expect tab.screen() == before
    }
  }
}
