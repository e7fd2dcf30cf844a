// What a finger and a mouse do to the sliders, and that a finger which scrolls does nothing else.
import random
import test_tabs { BrowserTab, css, open_tab }
import ./playing { build, cell, fresh_hamlet, height, heights, open_town, town_shown }
import ./saves { all_stored, stored_save }

with test_tabs

const line = css(".thumbs")

fn bring_to_middle(tab: BrowserTab, target: Str) {
  tab.hover(target)
  tab.scroll_by(target, 0.0, tab.bounding_box(target).y - 350.0)
}

fn on_a_phone(slug: Str) -> BrowserTab {
  tab = open_town(slug)
  tab.resize(390, 700)
  tab
}

fn thumbs(tab: BrowserTab) -> Text { "{tab.value("At least")} to {tab.value("At most")}" }

// Slides a finger from some share of the way along the target, and expects the page to follow it.
fn swipe(tab: BrowserTab, target: Str, share: F64, across: F64, down: F64) {
  bring_to_middle(tab, target)
  box = tab.bounding_box(target)
  (x, y) = (share * box.width, box.height / 2.0)
  tab.finger_down(target, x, y)
  tab.finger_move(target, x + across, y + down)
  tab.finger_up()
  expect (tab.bounding_box(target).y - box.y) * down > 0.0
}

test "a scroll that begins on the thumbs' line doesn't take the player's place" {
  set_time_limit(2m)
  tab = on_a_phone("city-7")
  build(tab, "C1=5")
  tab.visit("/?town=city-4821")
  saved = stored_save(tab)
  swipe(tab, line, 0.5, 0.0, 150.0)
  expect height(tab, "B2") == "1–7" and thumbs(tab) == "1 to 7"
  expect stored_save(tab) == saved
  tab.click("City")
  expect town_shown(tab) == "City No. 7"
}

test "a scroll that begins on the thumbs' line leaves a settled height, and Redo" {
  set_time_limit(2m)
  tab = on_a_phone("city-7")
  build(tab, "C1=5 D1=3")
  for target in ["Undo", cell("C1")] { tab.click(target) }
  swipe(tab, line, 0.25, 0.0, -150.0)
  expect height(tab, "C1") == "5" and thumbs(tab) == "5 to 5"
  tab.click("Redo")
  expect height(tab, "D1") == "3"
}

test "wherever a scroll begins, and however it slants, it changes nothing that's shown or stored" {
  set_time_limit(3m)
  targets = each(
    ["#model", ".sun", "#sketch-noon", ".tools"],
    [".board", ".editor .row", ".floor:nth-child(4)", ".thumbs"],
    [".message", "#hint", ".inspector"],
  )

  tab = on_a_phone("city-7")
  build(tab, "C1=5 D1=3")
  for target in ["Undo", cell("C1")] { tab.click(target) }
  (shown, stored) = (tab.screen(), all_stored(tab))
  var rng = random.new(1)
  for target in targets {
    for third in [0.0, 1.0, 2.0] {
      share = (third + 0.1 + 0.8 * rng.float()) / 3.0
      down = if target is "#model" | ".sun" { -120.0 } else { 120.0 }
      swipe(
        tab,
        css(target),
        share,
        (if share < 0.5 { 20.0 } else { -20.0 }) * F64(rng.below(5)),
        down,
      )
      expect tab.screen() == shown and all_stored(tab) == stored
      expect thumbs(tab) == "5 to 5" and tab.value("Sun") == "6"
    }
  }
}

type Pointer = finger | mouse

// How many pixels a thumb's middle is from its height. A tap aims at neither thumb.
table Thumb | offset: F64 {
  lower     | -8.0
  upper     | 8.0
  neither   | 0.0
}

const scale = css(".scale")

// Where on the scale a thumb is when it's at this height, which is under the height's button.
fn spot(tab: BrowserTab, thumb: Thumb, floors: Int) -> (F64, F64) {
  (whole, button) = (tab.bounding_box(scale), tab.bounding_box("Exactly {floors}"))
  (button.x + button.width / 2.0 - whole.x + thumb.offset, whole.height - 12.0)
}

fn hold(tab: BrowserTab, pointer: Pointer, thumb: Thumb, floors: Int) {
  (x, y) = spot(tab, thumb, floors)
  match pointer {
    :finger => tab.finger_down(scale, x, y)
    :mouse => {
      tab.point_at(scale, x, y)
      tab.pointer_down()
    }
  }
}

fn slide(tab: BrowserTab, pointer: Pointer, thumb: Thumb, floors: Int, above: F64 = 0.0) {
  (x, y) = spot(tab, thumb, floors)
  match pointer {
    :finger => tab.finger_move(scale, x, y - above)
    :mouse => tab.point_at(scale, x, y - above)
  }
}

fn drag(tab: BrowserTab, pointer: Pointer, thumb: Thumb, from: Int, to: Int) {
  hold(tab, pointer, thumb, from)
  if pointer == :mouse or to != from { slide(tab, pointer, thumb, to) }
  if pointer == :mouse { tab.pointer_up() } else { tab.finger_up() }
}

fn tap(tab: BrowserTab, pointer: Pointer, floors: Int) {
  drag(tab, pointer, :neither, floors, floors)
}

fn at_plot(name: Str) -> BrowserTab {
  tab = on_a_phone("city-7")
  tab.click(cell(name))
  bring_to_middle(tab, line)
  tab
}

test "a finger drags the lower thumb up to the upper one in one move, and a tap moves the nearer" {
  set_time_limit(2m)
  tab = at_plot("C1")
  drag(tab, :finger, :lower, 1, 7)
  expect height(tab, "C1") == "7"
  tab.click("Undo")
  expect height(tab, "C1") == "1–7" and tab.is_disabled("Undo")
  drag(tab, :finger, :upper, 7, 2)
  drag(tab, :finger, :lower, 1, 2)
  expect height(tab, "C1") == "2"
  tab.click("Erase")
  tap(tab, :finger, 6)
  expect height(tab, "C1") == "1–6"
}

test "a finger drags the lower thumb after the mouse has moved the upper one" {
  set_time_limit(2m)
  tab = at_plot("C1")
  tap(tab, :mouse, 6)
  expect height(tab, "C1") == "1–6"
  drag(tab, :finger, :lower, 1, 3)
  expect height(tab, "C1") == "3–6"
}

test "dragging a thumb past several heights is one change" {
  tab = open_tab("/")
  hold(tab, :mouse, :lower, 1)
  for floors in 2..=4 { slide(tab, :mouse, :lower, floors) }
  tab.pointer_up()
  expect heights(tab) == "1–5 1–5 1 1–5 5 1–5 1–5 4–5 1–5"
  tab.click("Undo")
  expect heights(tab) == fresh_hamlet
}

test "the mouse keeps hold of a thumb though it drifts far from the line, and that's one move" {
  set_time_limit(2m)
  tab = open_town("city-7")
  tab.click(cell("C1"))
  hold(tab, :mouse, :lower, 1)
  for (floors, above) in [(2, 80.0), (3, 160.0), (4, 250.0)] {
    slide(tab, :mouse, :lower, floors, above: above)
  }

  tab.pointer_up()
  expect height(tab, "C1") == "4–7"
  tab.click("Undo")
  expect height(tab, "C1") == "1–7" and tab.is_disabled("Undo")
}

test "after an interrupted drag, the thumbs still agree with the plan" {
  tab = open_tab("/")
  hold(tab, :finger, :lower, 1)
  slide(tab, :finger, :lower, 3)
  expect tab.value("At least") == "3"
  tab.cancel_touch()
  expect tab.value("At least") == "1" and heights(tab) == fresh_hamlet
}

test "whatever was used last, a thumb goes where it's dragged as far as the other, in one move" {
  set_time_limit(3m)
  tab = at_plot("C1")
  var rng = random.new(each(0..3)), ranges: List<(Int, Int)> = [(1, 7)]
  for _ in 0..10 {
    (low, high) = ranges[ranges.size - 1]
    (pointer, to) = (if rng.below(3) == 0 { Pointer.mouse } else { :finger }, 1 + rng.below(7))
    is_lower = rng.below(2) == 0
    drag(
      tab,
      pointer,
      if is_lower { :lower } else { :upper },
      if is_lower { low } else { high },
      to,
    )
    next = if is_lower { (min(to, high), high) } else { (low, max(to, low)) }
    expect thumbs(tab) == "{next.0} to {next.1}"
    if next != (low, high) { ranges.push(next) }
  }

  for moves, (low, high) in reverse ranges {
    expect height(tab, "C1") == if low == high { "{low}" } else { "{low}–{high}" }
    expect tab.is_enabled("Undo") == (moves > 0)
    if moves > 0 { tab.click("Undo") }
  }
}

test "the sun follows a tap or a drag, and goes back if the drag is interrupted" {
  tab = on_a_phone("hamlet-1")
  sun = css(".sun")
  tab.tap(sun)
  expect tab.value("Sun") == "18"
  tab.finger_down(sun, 180.0, 14.0)
  tab.finger_move(sun, 2.0, 14.0)
  expect tab.value("Sun") == "0"
  tab.cancel_touch()
  expect tab.value("Sun") == "18"
}

test "the keys go on with the slider that the mouse last used" {
  set_time_limit(2m)
  tab = at_plot("C1")
  for (floors, key) in [(6, "left"), (2, "right")] {
    tap(tab, :mouse, floors)
    tab.press(key)
  }

  expect height(tab, "C1") == "3–5"
  tab.click(css(".sun"))
  tab.press("right")
  expect tab.value("Sun") == "19"
}
