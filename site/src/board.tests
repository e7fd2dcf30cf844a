import test_tabs { css, open_tab }
import ./playing { build, cell }

with test_tabs

test "each plot shows its marks from all three sketches" {
  tab = open_tab("/")
  expect tab.name_of(cell("B3")) == "B3: 1–5, morning shaded, noon sunny, evening sunny"
  expect tab.name_of(cell("B2")) == "B2: 5, given, noon sunny (met)"
  expect tab.count(css(".cell .mark-sunny")) == 5 and tab.count(css(".cell .mark-shaded")) == 4
}

test "the plots toward the sun show how much taller the mark says they are" {
  tab = open_tab("/")
  tab.click(cell("C3"))
  expect tab.texts(css("#plot-0-2 .margin")) == ["≥+3"]
  expect tab.texts(css(".margin")) == ["≥+3", "≥+2"]
  tab.press("n")
  expect tab.texts(css(".margin")) == ["≤+2"]
  tab.click(cell("C2"))
  tab.press("m")
  expect tab.texts(css(".margin")) == ["≤+2", "≤+1"]
}

test "a mark is ringed while the plan contradicts it" {
  tab = open_tab("/")
  build(tab, "C2=3")
  expect tab.count(css("#plot-2-1 .broken")) == 1 and tab.count(css(".cell .broken")) == 1
  build(tab, "C2=4")
  expect tab.count(css(".cell .broken")) == 0
}

test "a mark is ticked while the plan meets it, for a screen reader too" {
  tab = open_tab("/")
  expect tab.count(css(".tick")) == 1 and tab.count(css("#plot-1-1 .tick")) == 1
  tab.click(cell("C2"))
  for key in [">", "4"] { tab.press(key) }
  expect tab.count(css(".tick")) == 2 and tab.count(css("#plot-2-1 .tick")) == 1
  expect tab.name_of(cell("C2")) == "C2: 4–5, morning sunny (met)"
  tab.click("Undo")
  expect tab.count(css(".tick")) == 1 and tab.name_of(cell("C2")) == "C2: 1–5, morning sunny"
  build(tab, "C2=3")
  expect tab.count(css("#plot-2-1 .tick")) == 0
    and tab.name_of(cell("C2")) == "C2: 3, morning sunny"
}

test "the arrow keys move the selection, and stop at the edge" {
  tab = open_tab("/")
  tab.click(cell("A1"))
  for key in ["up", "left", "right", "down", "right", "right"] { tab.press(key) }
  expect tab.is_focused(cell("C2")) and tab.attribute(cell("C2"), "aria-pressed") == "true"
}

test "the plan lights up the towers that could shade a roof, even one with no mark" {
  tab = open_tab("/")
  tab.click(cell("A3"))
  tab.press("n")

  // No tower of five floors on A1 could reach the noon ray.
  expect tab.attribute(css(".crossed"), "id") == "plot-0-1" and tab.count(css(".margin")) == 0
}

test "a mark sits on the side of its roof that faces its sun" {
  tab = open_tab("/?town=city-1")

  // B1 is sunny in the morning, and the northeast is at the bottom left.
  (roof, pin) = (tab.bounding_box(cell("B1")), tab.bounding_box(css("#plot-1-0 .mark-sunny")))
  expect pin.x + pin.width < roof.x + roof.width / 2.0 and pin.y > roof.y + roof.height / 2.0
}
