import test_tabs { BoundingBox, BrowserTab, css, open_blank_tab, open_tab, wait }
import ./playing { build, cell, color_in, solve_hamlet }

with test_tabs

// Reads a hamlet's sketch from its pixels, with "o" for a sunny roof and "#" for a shaded one.
fn drawn(tab: BrowserTab, hour: Str) -> Text {
  picture = css("#sketch-{hour} canvas")
  scale = tab.bounding_box(picture).width / 200.0
  rows = [60.0, 104.0, 148.0].map(
    y => [56.0, 100.0, 144.0]
      .map(x => {
        color = tab.color_at(picture, x * scale, y * scale)
        if color.a == 0 { "." } else if color.r > color.b { "o" } else { "#" }
      })
      .join("")
  )
  rows.join(" ")
}

test "each sketch draws its own marks" {
  tab = open_tab("/")
  expect drawn(tab, "morning") == "... ..o .##"
  expect drawn(tab, "noon") == "... #o. .oo"
  expect drawn(tab, "evening") == "#.. ... .o."
}

test "each sketch counts the marks that the plan meets or breaks" {
  tab = open_tab("/")

  // B2 is as tall as a tower can be, so it's sunny at noon whatever else is built.
  expect tab.texts(css(".score")) == ["0 of 3 met", "1 of 4 met", "0 of 2 met"]
  build(tab, "B3=4")
  expect tab.texts(css(".score")) == ["1 broken", "2 of 4 met", "0 of 2 met"]
  solve_hamlet(tab)
  expect tab.texts(css(".score")) == ["3 of 3 met", "4 of 4 met", "2 of 2 met"]
}

test "choosing a sketch turns the plan's ray to its sun" {
  tab = open_tab("/")
  tab.click(cell("A1"))
  tab.click(css("#sketch-evening"))
  expect tab.texts(css("[aria-pressed=true] .caption"))
    == ["Sun in the west", "1 floor per 2 plots"]
  expect tab.texts(css(".margin")) == ["≥+1", "≥+2"]
}

test "a sketch draws its sun on the right side, and stamps a mark that's met or broken" {
  tab = open_tab("/")
  morning = "#sketch-morning canvas"
  expect color_in(tab, morning, 200.0, 11.0, 104.0) == "#ffc040"
  build(tab, "C2=4 B3=4")
  expect color_in(tab, morning, 200.0, 156.0, 114.0) == "#2f7d4f"
  expect color_in(tab, morning, 200.0, 113.0, 156.5) == "#d62f25"
}

// Whether nothing is drawn on the canvas behind a label. A glyph fills under two thirds of its
// line.
fn is_clear(tab: BrowserTab, canvas: Str, label: BoundingBox) -> Bool {
  sheet = tab.bounding_box(css(canvas))
  [-0.5, 0.0, 0.5].all(across => [-0.32, 0.0, 0.32].all(down => {
    x = label.x - sheet.x + (0.5 + across) * label.width
    y = label.y - sheet.y + (0.5 + down) * label.height
    tab.color_at(css(canvas), x, y).a == 0
  }))
}

test "each sketch names its columns and rows, clear of its marks, its sun and its words" {
  set_time_limit(3m)
  (slug, names) =
    each(("city-1", "A1B2C3D4E5F6"), ("borough-1", "A1B2C3D4E5"), ("hamlet-1", "A1B2C3"))
  tab = open_blank_tab()
  tab.set_reduced_motion(true)
  tab.resize(1366, 768)
  tab.visit("/?town={slug}")
  tab.click(cell("A1"))
  for hour in ["morning", "noon", "evening"] {
    // The chosen sketch isn't tilted.
    card = "#sketch-{hour}"
    tab.click(css(card))
    wait(1s)
    expect tab.texts(css("{card} text")).join("") == names
    sheet = tab.bounding_box(css("{card} canvas"))
    words = tab.bounding_boxes(css("{card} .heading, {card} .caption"))
    for index, label in tab.bounding_boxes(css("{card} text")) {
      expect is_clear(tab, "{card} canvas", label) and not words.any(it => it.overlaps(label))

      // It's level with the middle of its column or row.
      along = (F64(index / 2) + 0.5) * 132.0 / F64(names.size / 2)
      off = if index % 2 == 0 {
        label.x + label.width / 2.0 - sheet.x - (34.0 + along) * sheet.width / 200.0
      } else {
        label.y + label.height / 2.0 - sheet.y - (38.0 + along) * sheet.width / 200.0
      }

      expect off.abs() < 1.5
    }
  }
}

test "the sketches' labels show only where they're 9 pixels high or more" {
  set_time_limit(2m)
  tab = open_tab("/?town=city-1")
  for (width, height) in [(1280, 620), (1100, 768), (1024, 768), (560, 900), (390, 700)] {
    tab.resize(width, height)
    font_size = 13.0 * tab.bounding_box(css("#sketch-morning canvas")).width / 200.0
    expect tab.is_visible(css("#sketch-morning text")) == (font_size >= 9.0)
  }
}
