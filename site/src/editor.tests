import test_tabs { css, open_tab }
import ./playing { cell, fresh_hamlet, heights }

with test_tabs

test "the thumbs narrow a range, and Erase opens it again" {
  tab = open_tab("/")
  tab.click(cell("A1"))
  tab.type("At least", "2")
  tab.type("At most", "4")
  expect heights(tab) == "2–4 1–5 1 1–5 5 1–5 1–5 1–5 1–5"
  expect tab.texts(css(".possible")) == ["2", "3", "4"] and tab.is_visible("A1 has 2 to 4 floors")
  tab.click("Erase")
  expect heights(tab) == fresh_hamlet and tab.value("At most") == "5"
}

test "the thumbs follow the selected tower" {
  tab = open_tab("/")
  tab.click("Exactly 3")
  expect (tab.value("At least"), tab.value("At most")) == ("3", "3")
  tab.click(cell("A1"))
  expect (tab.value("At least"), tab.value("At most")) == ("1", "5")
}

test "a given height has no controls" {
  tab = open_tab("/")
  tab.click(cell("C1"))
  expect tab.is_visible("C1 has 1 floor") and not tab.is_visible("Exactly 3")
}

test "one thumb can't pass the other" {
  tab = open_tab("/")
  tab.type("At most", "2")
  tab.press_in("At least", "end")
  expect heights(tab) == "1–5 1–5 1 1–5 5 1–5 1–5 2 1–5"
}
