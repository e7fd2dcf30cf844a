// Tabs that share the save, while there's room in it. waiting.tests has them when there's none.
import json
import test_tabs { open_tab, wait }
import ./playing { build, fresh_hamlet, has_no_moves, heights, open_town, played_in, town_shown }
import ./rules/helpers { hamlet }
import ./rules/level { TownId }
import ./rules/plan { Range }
import ./rules/progress { Progress }
import ./saves { plant_moves, plant_save, save_after, stored_moves, stored_save }

with test_tabs

test "tabs share a town's plan, and leave each other's towns alone" {
  set_time_limit(2m)
  (one, two, three) = (open_tab("/"), open_tab("/"), open_tab("/?town=village-1"))
  build(three, "A1=4")
  build(one, "A1=2")
  build(two, "B1=3")
  expect heights(one) == "2 3 1 1–5 5 1–5 1–5 1–5 1–5" and one.is_disabled("Undo")
  expect town_shown(three) == "Village No. 1" and three.is_enabled("Undo")
  three.reload()
  expect heights(three).starts_with("4 1–6")
}

test "another tab's move empties Undo and Redo, and the town keeps that tab's moves" {
  set_time_limit(2m)
  one = played_in("hamlet-1", "A1=2 B1=3")
  one.click("Undo")
  two = played_in("hamlet-1", "A2=4")
  expect heights(one).starts_with("2 1–5 1 4 ") and has_no_moves(one)
  one.reload()
  for _ in 0..2 { one.click("Undo") }
  expect heights(one) == fresh_hamlet and has_no_moves(two)
}

test "a save keeps a town that this tab hasn't yet heard of" {
  tab = open_town("hamlet-1")
  var theirs = Progress {}
  theirs.record(TownId { level: :village, number: 1 }, [Range { low: 3, high: 4 }], true)
  plant_save(tab, json.encode(theirs), is_heard: false)
  build(tab, "A1=2")
  tab.reload()
  tab.click("Village, 1 restored")
  expect heights(tab).starts_with("3–4 ")
}

test "a move undoes no move that another tab has saved, though it hasn't yet been heard of" {
  tab = played_in("hamlet-2", "A1=5")
  save = stored_save(tab)
  theirs = save.replace(`5,"high":5},{"low":1`, `5,"high":5},{"low":4`)
  plant_save(tab, theirs, is_heard: false)
  build(tab, "A2=3")
  tab.reload()
  expect heights(tab).starts_with("5 4–5 3 3 ")
}

test "counting a hint doesn't undo a move that this tab hasn't yet heard of" {
  tab = open_town("hamlet-1")
  save = save_after(hamlet(1), 0)
  moved = save.replace(`[{"low":1,"high":5}`, `[{"low":4,"high":4}`)
  plant_save(tab, moved, is_heard: false)
  tab.click("Hint")
  tab.reload()
  expect heights(tab).starts_with("4 1–5 ")
}

// What was stored before a save is what a tab that has missed it would write back.
test "a tab puts back its moves if another overwrites them, even ones that left the plan as it was" {
  set_time_limit(2m)
  tab = played_in("hamlet-2", "A1=5")
  stale = stored_moves(tab)
  build(tab, "B1=2")
  is_undone = each(false, true)
  if is_undone { tab.click("Undo") }
  plant_moves(tab, stale)
  tab.reload()
  expect tab.is_enabled("Undo") and tab.is_enabled("Redo") == is_undone
}

test "a town that's opened just after another tab has saved keeps its own plan and moves" {
  set_time_limit(2m)
  tab = played_in("hamlet-2", "A1=5")
  tab.click("Previous number")
  _ = played_in("hamlet-1", "A1=2")
  tab.click("Next number")
  wait(1s)
  expect heights(tab).starts_with("5 1–5 3 ") and tab.is_enabled("Undo")
}
