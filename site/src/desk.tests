import test_tabs { open_tab }
import ./playing { build, fresh_hamlet, heights }

with test_tabs

test "Undo and Redo go a change at a time, and a repeated press is no change" {
  tab = open_tab("/")
  build(tab, "A1=2 B1=3 B1=3")
  tab.click("Undo")
  expect heights(tab) == "2 1–5 1 1–5 5 1–5 1–5 1–5 1–5"
  tab.click("Undo")
  expect heights(tab) == fresh_hamlet and tab.is_disabled("Undo")
  tab.click("Redo")
  build(tab, "A2=4")
  expect heights(tab) == "2 1–5 1 4 5 1–5 1–5 1–5 1–5" and tab.is_disabled("Redo")
}

test "starting over can be undone" {
  tab = open_tab("/")
  build(tab, "A1=2 B1=3")
  tab.click("Start over")
  expect heights(tab) == fresh_hamlet and tab.is_disabled("Start over")
  tab.click("Undo")
  expect heights(tab) == "2 3 1 1–5 5 1–5 1–5 1–5 1–5"
}

test "dragging a thumb past several heights is one change" {
  tab = open_tab("/")
  thumb = tab.bounding_box("At least")
  step = tab.bounding_box("Exactly 2").x - tab.bounding_box("Exactly 1").x
  tab.point_at("At least", 8.0, thumb.height / 2.0)
  tab.pointer_down()
  for steps in [1.0, 2.0, 3.0] {
    tab.point_at("At least", 8.0 + steps * step, thumb.height / 2.0)
  }

  tab.pointer_up()
  expect heights(tab) == "1–5 1–5 1 1–5 5 1–5 1–5 4–5 1–5"
  tab.click("Undo")
  expect heights(tab) == fresh_hamlet
}
