// Undo and Redo, and how long a town keeps its moves.
import test_tabs { open_tab }
import ./playing { build, fresh_hamlet, heights, make_a_move, played_in }

with test_tabs

test "Undo and Redo go a change at a time, and a repeated press is no change" {
  tab = open_tab("/")
  build(tab, "A1=2 B1=3 B1=3")
  tab.click("Undo")
  expect heights(tab) == "2 1–5 1 1–5 5 1–5 1–5 1–5 1–5"
  tab.click("Undo")
  expect heights(tab) == fresh_hamlet and tab.is_disabled("Undo")
  tab.click("Redo")
  build(tab, "A2=4")
  expect heights(tab) == "2 1–5 1 4 5 1–5 1–5 1–5 1–5" and tab.is_disabled("Redo")
}

test "starting over can be undone" {
  tab = open_tab("/")
  build(tab, "A1=2 B1=3")
  tab.click("Start over")
  expect heights(tab) == fresh_hamlet and tab.is_disabled("Start over")
  tab.click("Undo")
  expect heights(tab) == "2 3 1 1–5 5 1–5 1–5 1–5 1–5"
}

test "Undo and Redo outlast a reload, and moves in 19 other towns" {
  set_time_limit(3m)
  tab = played_in("hamlet-1", "A1=4 B1=5 A2=2")
  tab.click("Undo")
  for number in 2..=30 {
    tab.click("Next number")
    if number > 20 { continue }
    make_a_move(tab)
    expect tab.is_enabled("Undo")
  }

  tab.visit("/?town=hamlet-1")
  tab.reload()
  tab.click("Redo")
  expect heights(tab) == "4 5 1 2 5 1–5 1–5 1–5 1–5" and tab.is_disabled("Redo")
  tab.click("Hint")
  expect tab.is_visible("Go back 1 move")
  for _ in 0..3 { tab.click("Undo") }
  expect heights(tab) == fresh_hamlet and tab.is_disabled("Undo")
}

test "starting over can be undone after a change of town" {
  tab = played_in("hamlet-1", "A1=2 B1=3")
  for label in ["Start over", "Village", "Hamlet", "Undo"] { tab.click(label) }
  expect heights(tab) == "2 3 1 1–5 5 1–5 1–5 1–5 1–5"
}
