import random
import test_tabs { open_tab, wait }
import ./playing { cell, heights }

with test_tabs

test "the game can be played by keys alone, from the moment that it opens" {
  tab = open_tab("/")
  for key in ["3", "left", ">", "2", "<", "4", "up", "1", "e"] { tab.press(key) }
  expect heights(tab) == "1–5 1–5 1 1 5 1–5 2–4 3 1–5" and tab.value("Sun") == "30"
  tab.press("backspace")
  expect heights(tab) == "1–5 1–5 1 1–5 5 1–5 2–4 3 1–5"
  tab.press("ctrl+z")
  expect heights(tab) == "1–5 1–5 1 1 5 1–5 2–4 3 1–5"
}

test "a bound beyond the other one takes it along" {
  tab = open_tab("/")
  for key in ["<", "2", ">", "4", "right", ">", "4", "<", "2"] { tab.press(key) }
  expect heights(tab) == "1–5 1–5 1 1–5 5 1–5 1–5 4 2"
}

test "keys can't change a given height, or build above the limit" {
  tab = open_tab("/")
  for key in ["6", "0", "up", "2", "backspace"] { tab.press(key) }
  expect heights(tab) == playing.fresh_hamlet and tab.is_disabled("Undo")
}

test "the sun slider keeps its arrow keys" {
  tab = open_tab("/")
  tab.press_in("Sun", "right")
  expect tab.value("Sun") == "7" and tab.attribute(cell("B3"), "aria-pressed") == "true"
}

test "a sign waits for its digit while the player thinks" {
  tab = open_tab("/")
  tab.set_frame_rate(1)
  tab.click(cell("A1"))
  tab.press(">")
  wait(1m)
  tab.press("3")
  expect heights(tab).starts_with("3–5 ") and not tab.is_visible("A sketch disagrees")

  for key in [">", "<"] { tab.press(key) }
  wait(10s)
  tab.press("4")
  expect heights(tab).starts_with("3–4 ")
  tab.click("Undo")
  expect heights(tab).starts_with("3–5 ")
}

// What keys do to the first hamlet's top row, where C1 is given. It has no clock.
data TopRow {
  ranges: List<(Int, Int)> = [(1, 5), (1, 5), (1, 1)],
  column: Int = 0,
  sign: Text = "",
}

fn TopRow.press(edit self, key: Str) {
  sign = replace(edit @sign, "")
  if key == "left" { @column = max(@column - 1, 0) }
  if key == "right" { @column = min(@column + 1, 2) }
  if @column == 2 { return }

  if key is ">" | "<" { @sign = key }
  if key is "x" | "shift" { @sign = sign }
  if key == "backspace" { @ranges[@column] = (1, 5) }
  if key.to_int() is some(digit) and 1 <= digit <= 5 {
    (low, high) = @ranges[@column]
    @ranges[@column] = match sign {
      ">" => (digit, max(digit, high))
      "<" => (min(digit, low), digit)
      else => (digit, digit)
    }
  }
}

fn TopRow.labels(self) -> Text {
  @ranges.map(((low, high)) => if low == high { "{low} " } else { "{low}–{high} " }).join("")
}

test "keys do the same to the plan, however long the pauses between them" (seed: u32) {
  set_time_limit(3m)
  choices =
    "> > > > < < < < 0 1 2 2 3 3 4 4 5 6 left right backspace escape n a x shift".words().list()
  var rng = random.new(seed), row = TopRow {}
  tab = open_tab("/")
  tab.set_frame_rate(1)
  tab.click(cell("A1"))
  for _ in 0..40 {
    key = choices[rng.below(choices.size)]
    tab.press(key)
    row.press(key)
    wait([0s, 2s, 10m][rng.below(3)])
    expect heights(tab).starts_with(row.labels())
  }
}
