import test_tabs { BrowserTab, css, open_tab }
import ./playing { build, cell, fresh_hamlet, heights }

with test_tabs

fn message(tab: BrowserTab) -> Text { tab.texts(css(".message p")).join("") }

test "a hint turns to its mark, and changes nothing until it's followed" {
  tab = open_tab("/")
  build(tab, "A1=4 A2=1 C2=4 A3=5 B3=3 C3=2")
  tab.click("Hint")
  expect message(tab).starts_with("A1 is shaded in the evening, and has 4 floors. Only B1")
  expect tab.attribute(cell("A1"), "aria-pressed") == "true" and tab.value("Sun") == "30"
  expect heights(tab) == "4 1–5 1 1 5 4 5 3 2"
  tab.click("Set B1 to 5")
  expect tab.is_visible("The town stands again") and not tab.is_visible("Hint")
}

test "a broken mark is reported, and a hint offers to erase the mistake" {
  tab = open_tab("/")
  build(tab, "C2=2")
  expect message(tab) == "C2 is sunny in the morning, but with your heights it can't be."
  tab.click("Hint")
  expect message(tab) == "It doesn't have 2 floors."
  tab.click("Erase C2")
  expect heights(tab) == fresh_hamlet
}

test "a hint goes as soon as the plan changes" {
  tab = open_tab("/")
  build(tab, "C2=2")
  tab.click("Hint")
  expect tab.is_visible("Erase C2")
  tab.click(each("Undo", "Exactly 4", "Start over"))
  expect tab.is_visible("Hint") and not tab.is_visible("Erase C2")
}

test "a hint goes when another tab changes the plan, or another town is opened" {
  set_time_limit(2m)
  (one, two) = (open_tab("/"), open_tab("/"))
  one.click("Hint")
  expect not one.is_visible("Hint")
  build(two, "C2=2")
  one.click("Hint")
  expect one.is_visible("Erase C2")
  one.click("Next number")
  expect one.is_visible("Hint")
}
