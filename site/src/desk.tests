import test_tabs { BrowserTab, css }
import ./playing { open_town }

with test_tabs

fn top(tab: BrowserTab, target: Str) -> F64 { tab.bounding_box(css(target)).y }

fn bottom(tab: BrowserTab, target: Str) -> F64 {
  top(tab, target) + tab.bounding_box(css(target)).height
}

test "on a phone, a city's plan, height buttons, message and Hint are in view together" {
  set_time_limit(2m)
  tab = open_town("city-1")
  tab.resize(390, 700)
  tab.scroll_by(css("h1"), 0.0, top(tab, ".board") - 1.0)
  expect top(tab, ".board") >= 0.0 and bottom(tab, ".board") <= top(tab, ".scale")
  expect bottom(tab, ".scale") <= top(tab, ".message") and bottom(tab, ".message") <= 700.0
  expect bottom(tab, "#hint") <= 700.0
}

test "the side view follows the message on a phone, for Tab too, and is otherwise by the plan" {
  set_time_limit(2m)
  tab = open_town("hamlet-1")
  tab.resize(543, 700)
  expect bottom(tab, ".guide") <= top(tab, ".inspector")
  tab.press_in("Hint", "tab")
  expect tab.is_focused(css(".inspector [aria-selected=true]"))
  tab.resize(544, 700)
  expect top(tab, ".inspector") == top(tab, ".board")
}
