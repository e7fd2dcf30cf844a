import test_tabs { BrowserTab, css, open_blank_tab, open_tab, wait }
import ./playing {
  build, build_by_keys, cell, first_win, fresh_hamlet, heights, open_town, solve_hamlet,
}
import ./rules/helpers { town_named }
import ./saves { blank_tab_with_first_save, open_after_hints }

with test_tabs

test "the right heights win, and a full plan with one wrong height doesn't" {
  tab = open_tab("/")
  expect heights(tab) == fresh_hamlet
  expect tab.texts(css(".tally")) == ["2 of 9 settled"]
  solve_hamlet(tab)
  expect tab.is_visible("The town stands again")
  build(tab, "C3=1")
  expect tab.texts(css(".tally")) == ["9 of 9 settled"]
  expect not tab.is_visible("The town stands again")
}

test "the README's example plays as it's written" {
  set_time_limit(2m)
  tab = open_town("hamlet-1")
  expect heights(tab) == fresh_hamlet
  tab.click(cell("C2"))
  expect tab.texts(css(".reading"))
    == ["C2 is sunny in the morning. So B2 is at most 1 taller and A2 at most 2 taller."]
  for key in [">", "4"] { tab.press(key) }
  expect tab.name_of(cell("C2")) == "C2: 4–5, morning sunny (met)"
  build_by_keys(tab, "A1=4 B1=5 A2=1 C2=4 A3=5 B3=3 C3=2")
  expect first_win(tab) == "First restored unaided"
}

test "the largest town fits a phone" {
  tab = open_tab("/?town=city-1")
  tab.resize(360, 740)
  expect not tab.overflows_horizontally(css("html"))
  expect tab.bounding_box(cell("F6")).width >= 44.0
}

// How many pairs of these elements overlap.
fn clashes(tab: BrowserTab, selector: Str) -> Int {
  boxes = tab.bounding_boxes(css(selector))
  var count = 0
  for index, box in boxes { count += boxes[..index].count(it => it.overlaps(box)) }
  count
}

test "nothing covers a city's digits, and each sketch's title is clear of its count" {
  set_time_limit(2m)
  (width, height) =
    each((1280, 620), (1366, 768), (1920, 1080), (1024, 768), (560, 900), (360, 740))
  tab = open_blank_tab()
  tab.set_reduced_motion(true)
  tab.resize(width, height)
  tab.visit("/?town=city-1")
  for (plot, hour) in [("D5", "e"), ("F1", "m"), ("D6", "n")] {
    tab.click(cell(plot))
    tab.press(hour)
    wait(1s)
    expect tab.count(css(".margin")) > 0
    expect clashes(tab, ".height, .pin") == 0 and clashes(tab, ".height, .margin") == 0
    expect clashes(tab, ".pin, .margin") == 0
  }

  counts = tab.bounding_boxes(css(".score"))
  for index, title in tab.bounding_boxes(css(".sketch strong")) {
    // The sketches are tilted, which makes their boxes a little taller than their words.
    is_below = counts[index].y > title.y + title.height - 2.0
    expect is_below or counts[index].x > title.x + title.width + 6.0
  }

  expect not tab.overflows_horizontally(css("html, .sketch"))
}

test "no tick covers a digit or a tag, in a city that's half built or won" {
  set_time_limit(2m)
  tab = open_after_hints(town_named("city-1"), each(35, 99))
  tab.set_frame_rate(1)
  for (width, height) in [(1280, 620), (1920, 1080), (1024, 768), (560, 900), (360, 740)] {
    tab.resize(width, height)
    for (plot, hour) in [("A4", "e"), ("F1", "m"), ("C2", "m"), ("D6", "n")] {
      tab.click(cell(plot))
      tab.press(hour)
      wait(1s)
      expect tab.count(css(".tick")) > 5 and tab.count(css(".margin")) > 0
      expect clashes(tab, ".height, .pin") == 0 and clashes(tab, ".pin, .margin") == 0
    }
  }
}

test "the notices cover no control that's needed for play" {
  tab = blank_tab_with_first_save("oops")
  tab.resize(each(1280, 360), 740)
  tab.visit("/?town=city-0")
  tab.scroll_by(css("#model"), 0.0, 2000.0)
  (notices, desk) = (tab.bounding_boxes(css(".toast")), tab.bounding_box(css(".desk")))
  expect notices.size == 2 and not notices.any(it => it.overlaps(desk))
}

test "random use never breaks the page" {
  set_time_limit(3m)
  tab = open_tab("/")
  tab.set_frame_rate(2)
  tab.run_random_steps(40)
}
