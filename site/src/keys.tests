import test_tabs { open_tab, wait }
import ./playing { cell, heights }

with test_tabs

test "the game can be played by keys alone, from the moment that it opens" {
  tab = open_tab("/")
  for key in ["3", "left", ">", "2", "<", "4", "up", "1", "e"] { tab.press(key) }
  expect heights(tab) == "1–5 1–5 1 1 5 1–5 2–4 3 1–5" and tab.value("Sun") == "30"
  tab.press("backspace")
  expect heights(tab) == "1–5 1–5 1 1–5 5 1–5 2–4 3 1–5"
  tab.press("ctrl+z")
  expect heights(tab) == "1–5 1–5 1 1 5 1–5 2–4 3 1–5"
}

test "a bound beyond the other one takes it along" {
  tab = open_tab("/")
  for key in ["<", "2", ">", "4", "right", ">", "4", "<", "2"] { tab.press(key) }
  expect heights(tab) == "1–5 1–5 1 1–5 5 1–5 1–5 4 2"
}

test "keys can't change a given height, or build above the limit" {
  tab = open_tab("/")
  for key in ["6", "0", "up", "2", "backspace"] { tab.press(key) }
  expect heights(tab) == playing.fresh_hamlet and tab.is_disabled("Undo")
}

test "the sun slider keeps its arrow keys" {
  tab = open_tab("/")
  tab.press_in("Sun", "right")
  expect tab.value("Sun") == "7" and tab.attribute(cell("B3"), "aria-pressed") == "true"
}

test "a sign waits for its digit while the player thinks" {
  tab = open_tab("/")
  tab.set_frame_rate(1)
  tab.click(cell("A1"))
  tab.press(">")
  wait(1m)
  tab.press("3")
  expect heights(tab).starts_with("3–5 ") and not tab.is_visible("A sketch disagrees")

  for key in [">", "<"] { tab.press(key) }
  wait(10s)
  tab.press("4")
  expect heights(tab).starts_with("3–4 ")
  tab.click("Undo")
  expect heights(tab).starts_with("3–5 ")
}
