import test_tabs { BrowserTab, css, open_tab }
import ./paint/camera { Angle, Camera }
import ./playing { solve_hamlet }
import ./rules/helpers { plot }

with test_tabs

// Where a spot on a hamlet's roof is on the screen. It's off center, to be clear of any pin.
fn spot_on(tab: BrowserTab, roof: Str, height: F64) -> (F64, F64) {
  view_from = Camera(3, 5, Angle {})
  spot = view_from.project(view_from.place_of(plot(roof)).moved(0.2, 0.15), height)
  scale = tab.bounding_box(css("#model")).width / camera.size.0
  (spot.x * scale, spot.y * scale)
}

fn roof_color(tab: BrowserTab, roof: Str, height: F64) -> Str {
  (x, y) = spot_on(tab, roof, height)
  color = tab.color_at(css("#model"), x, y)
  match (color.r, color.g, color.b) {
    (0xff, 0xc8, 0x57) => "gold"
    (0x3d, 0x45, 0x83) => "blue"
    (0xaa, 0xa0, 0x99) => "gray"
    else => "not a roof"
  }
}

test "the model counts only the light that the plan makes certain" {
  tab = open_tab("/")

  // Column A faces the morning sun, and nothing can be taller than B2.
  expect tab.texts(css(".legend li")) == ["4 sunny", "0 shaded", "5 undecided"]
  solve_hamlet(tab)
  tab.type("Sun", "30")
  expect tab.texts(css(".time")) == ["Evening"]
  expect tab.texts(css(".legend li")) == ["7 sunny", "2 shaded"]
  tab.type("Sun", "6")
  expect tab.texts(css(".legend li")) == ["6 sunny", "3 shaded"]
}

test "a tower is drawn at its height, and its roof follows the sun" {
  tab = open_tab("/")
  expect roof_color(tab, "C3", 1.0) == "gray" and roof_color(tab, "A3", 5.0) == "not a roof"
  playing.build(tab, "A3=5 B3=3 C2=4 C3=2")
  expect roof_color(tab, "C3", 2.0) == "blue" and roof_color(tab, "A3", 5.0) == "gold"
  tab.click(css("#sketch-noon"))
  expect tab.value("Sun") == "18" and roof_color(tab, "C3", 2.0) == "gold"
}

test "a tower's shadow crosses the lawn on the side away from the sun" {
  tab = open_tab("/")
  tab.type("Sun", "18")
  view_from = Camera(3, 5, Angle {})
  spot = view_from.project(view_from.place_of(plot("A3")).moved(0.25, 0.95), 0.0)
  at = spot.scaled(tab.bounding_box(css("#model")).width / camera.size.0)
  before = tab.color_at(css("#model"), at.x, at.y)
  playing.build(tab, "A3=5")
  expect tab.color_at(css("#model"), at.x, at.y).g < before.g - 40
}
