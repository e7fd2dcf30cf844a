import random
import test_tabs { BrowserTab, css, open_tab, role, wait }
import ./playing { cell, fresh_hamlet, height, heights, open_town, played_in }

with test_tabs

// What the page, and so a screen reader, says of a sign that's waiting for its digit.
fn waiting(tab: BrowserTab) -> Text { tab.texts(css(".wait[role=status]")).join("") }

test "the game can be played by keys alone, from the moment that it opens" {
  tab = open_tab("/")
  for key in ["3", "left", ">", "2", "<", "4", "up", "1", "e"] { tab.press(key) }
  expect heights(tab) == "1–5 1–5 1 1 5 1–5 2–4 3 1–5" and tab.value("Sun") == "30"
  tab.press("backspace")
  expect heights(tab) == "1–5 1–5 1 1–5 5 1–5 2–4 3 1–5"
  tab.press("ctrl+z")
  expect heights(tab) == "1–5 1–5 1 1 5 1–5 2–4 3 1–5"
}

test "Ctrl+Shift+Z redoes what Ctrl+Z undid" {
  tab = played_in("hamlet-2", "A1=3 A1=4")
  tab.press("ctrl+z")
  expect height(tab, "A1") == "3"
  tab.press("ctrl+shift+z")
  expect height(tab, "A1") == "4" and tab.is_disabled("Redo")
}

test "a bound beyond the other one takes it along" {
  tab = open_tab("/")
  for key in ["<", "2", ">", "4", "right", ">", "4", "<", "2"] { tab.press(key) }
  expect heights(tab) == "1–5 1–5 1 1–5 5 1–5 1–5 4 2"
}

test "keys can't change a given height, or build above the limit" {
  tab = open_tab("/")
  for key in ["6", "0", "up", "2", "backspace"] { tab.press(key) }
  expect heights(tab) == fresh_hamlet and tab.is_disabled("Undo")
}

test "the sun slider keeps its arrow keys" {
  tab = open_tab("/")
  tab.press_in("Sun", "right")
  expect tab.value("Sun") == "7" and tab.attribute(cell("B3"), "aria-pressed") == "true"
}

fn open_waiting() -> BrowserTab {
  tab = open_town("hamlet-1")
  tab.click(cell("A1"))
  tab.press(">")
  tab
}

test "a sign waits for its digit while the player thinks" {
  tab = open_waiting()
  expect waiting(tab) == "A1: at least…"
  wait(1m)
  expect waiting(tab) == "A1: at least…"
  tab.press("3")
  expect waiting(tab) == ""
  expect heights(tab).starts_with("3–5 ") and not tab.is_visible("A sketch disagrees")

  for key in [">", "<"] { tab.press(key) }
  wait(10s)
  expect waiting(tab) == "A1: at most…"
  tab.press("4")
  expect heights(tab).starts_with("3–4 ")
  tab.click("Undo")
  expect heights(tab).starts_with("3–5 ")
}

test "Escape, a digit that's no height, and any other shortcut end the wait and set nothing" {
  set_time_limit(2m)
  tab = open_waiting()
  for key in ["escape", "6", "0", "9", "n", "a", "up", "backspace", "ctrl+z"] {
    expect waiting(tab) == "A1: at least…"
    tab.press(key)
    expect waiting(tab) == "" and heights(tab) == fresh_hamlet and tab.is_disabled("Undo")
    tab.press("3")
    expect heights(tab).starts_with("3 ")
    for again in ["ctrl+z", ">"] { tab.press(again) }
  }

  expect tab.texts(css(".time")) == ["Noon"] and tab.is_visible("Reset the view")
}

test "a height's button ignores a waiting sign, and ends its wait" {
  tab = open_town("hamlet-2")
  tab.click(cell("A1"))
  tab.press(">")
  expect waiting(tab) == "A1: at least…"
  tab.click("Exactly 3")
  expect height(tab, "A1") == "3" and waiting(tab) == ""
  tab.press("4")
  expect height(tab, "A1") == "4"
}

test "a sign is only for the plot that it was pressed on, and does nothing on a given one" {
  tab = open_waiting()
  tab.click(cell("B1"))
  tab.press("5")
  tab.click(cell("A2"))
  tab.press("<")
  tab.click(cell("A3"))
  tab.press("5")
  expect heights(tab) == "1–5 5 1 1–5 5 1–5 5 1–5 1–5"
  tab.click(cell("C1"))
  before = tab.screen()
  tab.press(">")
  expect tab.screen() == before
}

test "the wait ends when the plan or the town changes, even from another tab" {
  set_time_limit(2m)
  tab = open_waiting()
  other = open_town("hamlet-1")
  for (player, label) in [
    (tab, "Exactly 2"),
    (tab, "Undo"),
    (other, "Exactly 3"),
    (tab, "Start over"),
    (tab, "Next number"),
  ] {
    expect waiting(tab) == "A1: at least…"
    player.click(label)
    expect waiting(tab) == ""
    tab.press(">")
  }
}

test "the wait outlasts a look at another sketch, and another town's save" {
  set_time_limit(2m)
  tab = open_waiting()
  for target in [role(:tab, "Noon"), cell("A1")] { tab.click(target) }
  _ = open_tab("/?town=village-1")
  tab.press("3")
  expect heights(tab).starts_with("3–5 ")
}

test "Escape ends the wait whether or not a tooltip has had time to show" {
  tab = open_waiting()
  tab.hover("Village")
  wait(each(0s, 5s))
  for key in ["escape", "3"] { tab.press(key) }
  expect heights(tab).starts_with("3 ")
  tab.hover("City")
  wait(5s)
  expect tab.is_visible("6 by 6, in summer")
}

// What keys do to the first hamlet's top row, where C1 is given. It has no clock.
data TopRow {
  ranges: List<(Int, Int)> = [(1, 5), (1, 5), (1, 1)],
  column: Int = 0,
  sign: Text = "",
}

fn TopRow.press(edit self, key: Str) {
  sign = replace(edit @sign, "")
  if key == "left" { @column = max(@column - 1, 0) }
  if key == "right" { @column = min(@column + 1, 2) }
  if @column == 2 { return }

  if key is ">" | "<" { @sign = key }
  if key is "x" | "shift" { @sign = sign }
  if key == "backspace" { @ranges[@column] = (1, 5) }
  if key.to_int() is some(digit) and 1 <= digit <= 5 {
    (low, high) = @ranges[@column]
    @ranges[@column] = match sign {
      ">" => (digit, max(digit, high))
      "<" => (min(digit, low), digit)
      else => (digit, digit)
    }
  }
}

fn TopRow.labels(self) -> Text {
  @ranges.map(((low, high)) => if low == high { "{low} " } else { "{low}–{high} " }).join("")
}

test "keys do the same to the plan, however long the pauses between them" {
  set_time_limit(3m)
  choices =
    "> > > > < < < < 0 1 2 2 3 3 4 4 5 6 left right backspace escape n a x shift".words().list()
  var rng = random.new(each(0..4)), row = TopRow {}
  tab = open_town("hamlet-1")
  tab.click(cell("A1"))
  for _ in 0..40 {
    key = choices[rng.below(choices.size)]
    tab.press(key)
    row.press(key)
    wait([0s, 2s, 10m][rng.below(3)])
    expect heights(tab).starts_with(row.labels())
  }
}
