import test_tabs { css, open_blank_tab, open_tab }
import ./playing { build, fresh_hamlet, heights, solve_hamlet }

with test_tabs

test "the right heights win, and a full plan with one wrong height doesn't" {
  tab = open_tab("/")
  expect heights(tab) == fresh_hamlet
  expect tab.texts(css(".tally")) == ["2 of 9 settled"]
  solve_hamlet(tab)
  expect tab.is_visible("The town stands again")
  build(tab, "C3=1")
  expect tab.texts(css(".tally")) == ["9 of 9 settled"]
  expect not tab.is_visible("The town stands again")
}

test "the largest town fits a phone" {
  tab = open_tab("/?town=city-1")
  tab.resize(360, 740)
  expect not tab.overflows_horizontally(css("html"))
  expect tab.bounding_box(playing.cell("F6")).width >= 44.0
}

test "the notices cover no control that's needed for play" {
  tab = open_blank_tab()
  tab.resize(each(1280, 360), 740)
  tab.store(:local, "progress", "oops")
  tab.visit("/?town=city-0")
  tab.scroll_by(css("#model"), 0.0, 2000.0)
  (notices, desk) = (tab.bounding_boxes(css(".toast")), tab.bounding_box(css(".desk")))
  expect notices.size == 2 and not notices.any(it => it.overlaps(desk))
}

test "random use never breaks the page" {
  set_time_limit(3m)
  tab = open_tab("/")
  tab.set_frame_rate(2)
  tab.run_random_steps(40)
}
