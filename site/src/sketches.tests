import test_tabs { BrowserTab, css, open_tab }
import ./playing { build, cell, color_in, solve_hamlet }

with test_tabs

// Reads a hamlet's sketch from its pixels, with "o" for a sunny roof and "#" for a shaded one.
fn drawn(tab: BrowserTab, hour: Str) -> Text {
  picture = css("#sketch-{hour} canvas")
  scale = tab.bounding_box(picture).width / 200.0
  rows = [50.0, 94.0, 138.0].map(
    y => [56.0, 100.0, 144.0]
      .map(x => {
        color = tab.color_at(picture, x * scale, y * scale)
        if color.a == 0 { "." } else if color.r > color.b { "o" } else { "#" }
      })
      .join("")
  )
  rows.join(" ")
}

test "each sketch draws its own marks" {
  tab = open_tab("/")
  expect drawn(tab, "morning") == "... ..o .##"
  expect drawn(tab, "noon") == "... #o. .oo"
  expect drawn(tab, "evening") == "#.. ... .o."
}

test "each sketch counts the marks that the plan meets or breaks" {
  tab = open_tab("/")

  // B2 is as tall as a tower can be, so it's sunny at noon whatever else is built.
  expect tab.texts(css(".score")) == ["0 of 3 met", "1 of 4 met", "0 of 2 met"]
  build(tab, "B3=4")
  expect tab.texts(css(".score")) == ["1 broken", "2 of 4 met", "0 of 2 met"]
  solve_hamlet(tab)
  expect tab.texts(css(".score")) == ["3 of 3 met", "4 of 4 met", "2 of 2 met"]
}

test "choosing a sketch turns the plan's ray to its sun" {
  tab = open_tab("/")
  tab.click(cell("A1"))
  tab.click(css("#sketch-evening"))
  expect tab.texts(css("[aria-pressed=true] .caption"))
    == ["Sun in the west", "1 floor per 2 plots"]
  expect tab.texts(css(".margin")) == ["≥+1", "≥+2"]
}

test "a sketch draws its sun on the right side, and stamps a mark that's met or broken" {
  tab = open_tab("/")
  morning = "#sketch-morning canvas"
  expect color_in(tab, morning, 200.0, 19.0, 94.0) == "#ffc040"
  build(tab, "C2=4 B3=4")
  expect color_in(tab, morning, 200.0, 156.0, 104.0) == "#2f7d4f"
  expect color_in(tab, morning, 200.0, 113.0, 146.5) == "#d62f25"
}
