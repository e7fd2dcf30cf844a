// That what's played is saved. damage, older_saves, tabs and waiting.tests have the harder cases.
import test_tabs { TabStorageArea, css, open_tab }
import ./playing { build, cell, fresh_hamlet, heights, solve_hamlet, town_shown }

with test_tabs

test "each town keeps its plan through a change of town and a reload" {
  tab = open_tab("/")
  build(tab, "A1=2")
  tab.click("Village")
  tab.click("Next number")
  expect tab.count(css(".cell")) == 16 and tab.is_disabled("Undo")
  tab.reload()
  expect town_shown(tab) == "Village No. 2" and tab.address() == "/?town=village-2"
  tab.click(cell("D4"))
  tab.click("Hamlet")
  expect heights(tab) == "2 1–5 1 1–5 5 1–5 1–5 1–5 1–5"
  expect tab.count(css(".cell[aria-pressed=true]")) == 1
}

test "each kind of change is saved" {
  set_time_limit(2m)
  tab = open_tab("/")
  tab.type("At most", "4")
  build(tab, "A1=2")
  for (presses, expected) in [
    ("Undo,Redo", "2 1–5 1 1–5 5 1–5 1–5 1–4 1–5"),
    ("Hint,Tell me more,Erase A1", "1–5 1–5 1 1–5 5 1–5 1–5 1–4 1–5"),
    ("Exactly 3,Undo", "1–5 1–5 1 1–5 5 1–5 1–5 1–4 1–5"),
    ("Start over", fresh_hamlet),
  ] {
    for label in presses.split(',') { tab.click(label) }
    tab.reload()
    expect heights(tab) == expected
  }
}

// Of the areas, only :unsent is put back after a crash. slow/killed_browser.py tries a real one.
test "no plan, win or choice of town relies on storage that a crash can take" {
  set_time_limit(2m)
  tab = open_tab("/")
  solve_hamlet(tab)
  tab.click("Next town")
  build(tab, "A1=2")
  played = heights(tab)

  for area in TabStorageArea.all.filter(it => it != :unsent) {
    for key in tab.stored_keys(area) { tab.store(area, key, none, is_heard: false) }
  }

  tab.visit("/")
  expect town_shown(tab) == "Hamlet, 1 restored, 1 unaided No. 2" and heights(tab) == played
  tab.click("Previous number")
  expect tab.is_visible("The town stands again")
}
