import json
import test_tabs { TabStorageArea, css, open_tab }
import ./playing {
  build, cell, fresh_hamlet, heights, make_a_move, open_town, solve_hamlet, town_shown,
}
import ./rules/progress { Progress }
import ./saves { plant_save, stored_save }

with test_tabs

test "each town keeps its plan through a change of town and a reload" {
  tab = open_tab("/")
  build(tab, "A1=2")
  tab.click("Village")
  tab.click("Next number")
  expect tab.count(css(".cell")) == 16 and tab.is_disabled("Undo")
  tab.reload()
  expect town_shown(tab) == "Village No. 2" and tab.address() == "/?town=village-2"
  tab.click(cell("D4"))
  tab.click("Hamlet")
  expect heights(tab) == "2 1–5 1 1–5 5 1–5 1–5 1–5 1–5"
  expect tab.count(css(".cell[aria-pressed=true]")) == 1
}

test "choosing the level that's open loses nothing" {
  tab = open_tab("/")
  build(tab, "A1=2")
  tab.click("Hamlet")
  expect tab.is_enabled("Undo") and tab.is_disabled("Previous number")
}

test "choosing the level that's open loses nothing, though another tab has another town of it" {
  set_time_limit(2m)
  tab = open_tab("/")
  build(tab, "A1=2")
  tab.click("Start over")
  _ = open_tab("/?town=hamlet-7")
  tab.click("Hamlet")
  expect town_shown(tab) == "Hamlet No. 1"
  tab.click("Undo")
  expect heights(tab) == "2 1–5 1 1–5 5 1–5 1–5 1–5 1–5"
}

test "a win is counted once, and stays when the town is played again" {
  set_time_limit(2m)
  tab = open_tab("/")
  solve_hamlet(tab)
  for label in ["Undo", "Redo", "Next town", "Previous number", "Start over"] { tab.click(label) }
  expect town_shown(tab) == "Hamlet, 1 restored, 1 unaided No. 1" and tab.is_visible("Village")
}

test "a town that a link opened is still there after a look at another level, once it's moved in" {
  (is_moved, expected) = each((false, "Hamlet No. 1"), (true, "Hamlet No. 70"))
  tab = open_tab("/?town=hamlet-70")
  if is_moved { make_a_move(tab) }
  tab.click("Village")
  tab.click("Hamlet")
  expect town_shown(tab) == expected
}

test "each kind of change is saved" {
  set_time_limit(2m)
  tab = open_tab("/")
  tab.type("At most", "4")
  build(tab, "A1=2")
  for (presses, expected) in [
    ("Undo,Redo", "2 1–5 1 1–5 5 1–5 1–5 1–4 1–5"),
    ("Hint,Tell me more,Erase A1", "1–5 1–5 1 1–5 5 1–5 1–5 1–4 1–5"),
    ("Exactly 3,Undo", "1–5 1–5 1 1–5 5 1–5 1–5 1–4 1–5"),
    ("Start over", fresh_hamlet),
  ] {
    for label in presses.split(',') { tab.click(label) }
    tab.reload()
    expect heights(tab) == expected
  }
}

// Of the areas, only :unsent is put back after a crash. slow/killed_browser.py tries a real one.
test "no plan, win or choice of town relies on storage that a crash can take" {
  set_time_limit(2m)
  tab = open_tab("/")
  solve_hamlet(tab)
  tab.click("Next town")
  build(tab, "A1=2")
  played = heights(tab)

  for area in TabStorageArea.all.filter(it => it != :unsent) {
    for key in tab.stored_keys(area) { tab.store(area, key, none, is_heard: false) }
  }

  tab.visit("/")
  expect town_shown(tab) == "Hamlet, 1 restored, 1 unaided No. 2" and heights(tab) == played
  tab.click("Previous number")
  expect tab.is_visible("The town stands again")
}

test "whichever other town was saved last without a move, pressing what's already chosen changes nothing" {
  set_time_limit(3m)
  here = each(Level.hamlet, Level.village, Level.borough, Level.city)
  tab = open_town("{here.name}-2")
  for _ in 0..3 { tab.click(css("#hint")) }
  expect tab.is_enabled("Undo")

  before = tab.screen()
  for elsewhere in Level.all {
    var theirs = json.decode<Progress>(stored_save(tab))
    theirs.record(TownId { level: elsewhere, number: 3 }, [], false)
    plant_save(tab, json.encode(theirs))
    for group in [".levels", ".sketches", ".board"] {
      tab.click(css("{group} [aria-pressed=true]"))
      expect tab.screen() == before
    }
  }
}
