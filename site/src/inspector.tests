import test_tabs { BrowserTab, css, open_tab, role }
import ./playing { build, cell, color_in }

with test_tabs

fn reading(tab: BrowserTab) -> Text { tab.texts(css(".reading")).join("") }

test "the selected roof's marks are put into words" {
  tab = open_tab("/")
  tab.click(cell("C2"))
  expect reading(tab)
    == "C2 is sunny in the morning. So B2 is at most 1 taller and A2 at most 2 taller."
  tab.click(cell("C3"))
  expect reading(tab)
    == "C3 is shaded in the morning. So B3 is at least 2 taller or A3 at least 3 taller."
  tab.click(role(:tab, "Noon"))
  expect reading(tab) == "C3 is sunny at noon. So C2 is at most 2 taller."
  tab.click(role(:tab, "Evening"))
  expect reading(tab) == "The evening sketch doesn't mark C3. C3 is on the ray to B3"
  build(tab, "C3=3 B3=2")
  expect reading(tab) == "B3 is sunny in the evening. So C3 is no taller. Your plan breaks this."
  build(tab, "B3=3")
  expect reading(tab).ends_with("Your plan meets this.")
}

test "a city's words and captions follow its diagonal suns" {
  tab = open_tab("/?town=city-1")
  expect tab.texts(css(".sketch .caption")) == [
    "Sun in the northeast",
    "1 floor per plot",
    "Sun in the south",
    "3 floors per 2 plots",
    "Sun in the northwest",
    "1 floor per 2 plots",
  ]
  tab.click(cell("D1"))
  expect reading(tab)
    == "D1 is shaded in the morning. "
      + "So C2 is at least 2 taller, B3 at least 3 taller or A4 at least 4 taller."
  tab.click(cell("F1"))
  expect reading(tab).ends_with("B5 at most 4 taller and A6 at most 5 taller.")
  tab.click(cell("A4"))
  tab.press("e")
  expect reading(tab) == "A4 is sunny in the evening. So B5 is no taller and C6 at most 1 taller."
}

test "a tower leads to the marked roofs that it could shade" {
  tab = open_tab("/")
  tab.click(cell("A3"))
  expect tab.texts(css(".behind button")) == ["B3", "C3"]
  tab.click("C3")
  expect reading(tab).starts_with("C3 is shaded") and tab.count(css(".behind")) == 0
}

test "the words that lead to other roofs name the selected plot" {
  tab = open_tab("/?town=borough-3")
  tab.click(cell("B2"))
  expect reading(tab).ends_with("So A1 is at least 1 taller. B2 is on the ray to D4 E5")
}

test "a tower doesn't lead to a mark whose ray is too high for it" {
  tab = open_tab("/")
  tab.click(cell("B1"))
  tab.press("n")

  // B3 is marked at noon too, but its ray is at least five floors up when it passes B1.
  expect tab.texts(css(".behind button")) == ["B2"]
}

// Counts the built floors in a hamlet's side view, at `x` of its 220 units.
fn floors_drawn(tab: BrowserTab, x: F64) -> Size {
  [152.0, 126.0, 100.0, 75.0, 49.0].count(y => color_in(tab, "#profile", 220.0, x, y) == "#e4d6b8")
}

test "the side view shows the row as the plan does, in the morning and the evening" {
  tab = open_tab("/")
  build(tab, "A3=5 B3=3 C3=2")
  expect [65.0, 127.0, 189.0].map(x => floors_drawn(tab, x)) == [5, 3, 2]
  tab.click(cell("A3"))
  tab.click(role(:tab, "Evening"))
  expect [47.0, 109.0, 171.0].map(x => floors_drawn(tab, x)) == [5, 3, 2]
}

test "the side view's ray climbs at its sketch's slope" {
  tab = open_tab("/")
  tab.click(cell("A1"))
  tab.press("e")

  // From a roof of one floor, the evening ray is two floors up after two plots.
  expect color_in(tab, "#profile", 220.0, 170.5, 110.5) == "#ffc857"
}

test "a city's side view follows the diagonal" {
  tab = open_tab("/?town=city-1")
  tab.click(cell("D3"))

  // This is the seventh floor of C4. Along the row, C3 has only three.
  expect color_in(tab, "#profile", 220.0, 149.0, 35.0) == "#e4d6b8"
}

test "the side view's roof is gray until the ranges decide its light" {
  tab = open_tab("/")
  build(tab, "C3=2")
  expect color_in(tab, "#profile", 220.0, 196.0, 114.0) == "#aaa099"
  build(tab, "A3=5 C3=2")
  expect color_in(tab, "#profile", 220.0, 196.0, 114.0) == "#3d4583"
}
