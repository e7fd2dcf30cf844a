import test_tabs { BrowserTab, TestColor, css, open_tab, role, wait }
import ./paint/camera { Camera }
import ./paint/pen { Point }
import ./paint/pin { pins_in }
import ./playing { build, cell, color_in }
import ./rules/helpers { plot, won_game }
import ./rules/level { TownId }
import ./saves { open_after_hints }

with test_tabs

const model = css("#model")

// Where a spot over a hamlet's plot is on the screen. It's off center, to be clear of any pin.
fn spot_on(tab: BrowserTab, roof: Str, height: F64, north: F64 = 0.15) -> Point {
  view_from = Camera(3, 5, Angle {})
  spot = view_from.project(view_from.place_of(plot(roof)).moved(0.2, north), height)
  spot.scaled(tab.bounding_box(model).width / camera.size.0)
}

fn settled_color(tab: BrowserTab, spot: Point) -> TestColor {
  wait(1200ms)
  tab.color_at(model, spot.x, spot.y)
}

fn roof_color(tab: BrowserTab, roof: Str, height: F64) -> Str {
  color = settled_color(tab, spot_on(tab, roof, height))
  match (color.r, color.g, color.b) {
    (0xff, 0xc8, 0x57) => "gold"
    (0x3d, 0x45, 0x83) => "blue"
    (0xaa, 0xa0, 0x99) => "gray"
    else => "not a roof"
  }
}

fn open_model() -> BrowserTab {
  tab = open_tab("/")
  tab.set_frame_rate(5)
  wait(1200ms)
  tab
}

test "a tower is drawn at its height, and its roof follows the sun" {
  tab = open_model()
  expect roof_color(tab, "C3", 1.0) == "gray" and roof_color(tab, "A3", 5.0) == "not a roof"
  build(tab, "A3=5 B3=3 C2=4 C3=2")
  expect roof_color(tab, "C3", 2.0) == "blue" and roof_color(tab, "A3", 5.0) == "gold"
  tab.click(css("#sketch-noon"))
  expect tab.value("Sun") == "18" and roof_color(tab, "C3", 2.0) == "gold"
}

test "a tower's shadow crosses the lawn on the side away from the sun" {
  tab = open_model()
  tab.type("Sun", "18")
  lawn = spot_on(tab, "A3", 0.0, north: 0.95)
  before = settled_color(tab, lawn)
  build(tab, "A3=5")
  expect settled_color(tab, lawn).g < before.g - 40
}

test "a pin turns red while the plan breaks its mark" {
  tab = open_model()
  view_from = Camera(3, 5, Angle {})
  radius = 2.6 + 0.045 * view_from.scale
  for (height, expected) in [(2, "#fffdf6"), (5, "#f0382c")] {
    build(tab, "C3={height}")
    wait(1200ms)
    foot = view_from.project(view_from.place_of(plot("C3")), F64(height))
    expect color_in(tab, "#model", camera.size.0, foot.x, foot.y - 4.25 * radius) == expected
  }
}

const first_city = TownId { level: :city, number: 1 }

fn open_won_city() -> BrowserTab {
  tab = open_after_hints(first_city, 99)
  tab.set_frame_rate(5)
  wait(1200ms)
  tab
}

test "a built city shows all 12 of its morning's pins" {
  tab = open_won_city()
  game = won_game(first_city)
  pins = pins_in(Scene(game, plot("A1"), Pose.at_rest(game.plan, 6), Angle {}))
  expect pins.size == 12
  for it in pins {
    color = color_in(tab, "#model", camera.size.0, it.head.x, it.head.y)
    expect color == if it.light == :sunny { "#ffc857" } else { "#2f3672" }
  }
}

test "a built city's row numbers stand out from the evening's shadows" {
  set_time_limit(2m)
  tab = open_won_city()
  tab.press("e")
  wait(1200ms)
  view_from = Camera(6, 7, Angle {})
  scale = tab.bounding_box(model).width / camera.size.0
  for row in 1..=6 {
    spot =
      view_from.project(view_from.place_of(plot("A{row}")).moved(-0.75, 0.0), 0.0).scaled(scale)
    greens = List.filled_by(15, step => tab.color_at(model, spot.x, spot.y - 7.0 + F64(step)).g)
    expect greens.any(it => it > 220) and greens.any(it => it < 70)
  }
}

test "a tap selects the tower in front" {
  tab = open_model()

  // B2's roof hides part of B1 and C1.
  spot = spot_on(tab, "B2", 5.0)
  tab.point_at(model, spot.x, spot.y)
  tab.pointer_down()
  tab.pointer_up()
  expect tab.attribute(cell("B2"), "aria-pressed") == "true"
}

test "a drag turns the model without selecting anything, and the view can be reset" {
  tab = open_model()
  spot = spot_on(tab, "A1", 1.0)
  tab.point_at(model, spot.x, spot.y)
  tab.pointer_down()
  tab.point_at(model, spot.x + 408.0, spot.y)
  tab.pointer_up()

  // After half a turn, C3 is where A1 was.
  expect roof_color(tab, "A1", 1.0) == "gray"
    and tab.attribute(cell("B3"), "aria-pressed") == "true"
  tab.click("Reset the view")
  expect roof_color(tab, "A1", 1.0) == "gold"
}

test "the keys turn the model too" {
  tab = open_model()
  expect roof_color(tab, "A1", 1.0) == "gold"
  for _ in 0..12 { tab.press("d") }

  // After half a turn, C3 is where A1 was.
  expect roof_color(tab, "A1", 1.0) == "gray"
}

// The colors at twelve spots across the town.
fn glimpse(tab: BrowserTab) -> List<Text> {
  List.filled_by(12, spot => {
    color_in(tab, "#model", camera.size.0, F64(215 + 70 * (spot % 4)), F64(190 + 70 * (spot / 4)))
  })
}

test "each way of dragging the model has a key that does just the same, wherever the focus is" {
  set_time_limit(3m)
  (key, across, down) = each(("a", -1.0, 0.0), ("d", 1.0, 0.0), ("w", 0.0, -1.0), ("s", 0.0, 1.0))
  tab = open_model()
  wait(1200ms)
  at_first = glimpse(tab)
  tab.point_at(model, 250.0, 200.0)
  tab.pointer_down()
  tab.point_at(model, 250.0 + 136.0 * across, 200.0 + 136.0 * down)
  tab.pointer_up()
  (dragged, words) = (glimpse(tab), tab.screen())
  expect dragged != at_first

  tab.press_in("Reset the view", "enter")
  expect glimpse(tab) == at_first

  // These are the controls that have keys of their own.
  for control in ["Sun", cell("B3"), role(:tab, "Morning"), "At most"] {
    tab.press_in(control, key)
  }

  expect glimpse(tab) == dragged and tab.screen() == words
}

test "an interrupted touch selects nothing, and the next tap works" {
  tab = open_model()
  spot = spot_on(tab, "A1", 1.0)
  tab.finger_down(model, spot.x, spot.y)
  tab.cancel_touch()
  expect tab.attribute(cell("A1"), "aria-pressed") == "false"
  tab.finger_down(model, spot.x, spot.y)
  tab.finger_up()
  expect tab.attribute(cell("A1"), "aria-pressed") == "true"
}
