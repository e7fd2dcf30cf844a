// Towns that wait for room, which mustn't cost any other town its plan, its win or its moves.
import test_tabs { BrowserTab, wait }
import ./playing { all_stored, build, height, heights, open_town, town_shown }

with test_tabs

// This is about what Chromium allows, less what the toolchain stores for itself.
const quota = 5 * 1024 * 1024 - 180

fn leave_room(tab: BrowserTab, characters: Int) {
  make_room(tab)
  used = all_stored(tab).sum(it => it.0.size + (it.1?.size else 0))
  tab.store(:local, "filler", "x".repeat(quota - used - characters), is_heard: false)
}

fn make_room(tab: BrowserTab) { tab.store(:local, "filler", none, is_heard: false) }

fn is_warning(tab: BrowserTab) -> Bool { tab.screen().contains("couldn't be saved") }

// Returns a tab in which city 1 waits for room, and hamlet 2 has been won since.
fn win_while_a_city_waits() -> BrowserTab {
  tab = open_town("hamlet-2")
  build(tab, "A1=5")
  leave_room(tab, 300)
  tab.click("City")
  build(tab, "B1=5")
  expect is_warning(tab)
  tab.click("Hamlet")
  build(tab, "B1=5 A2=3 A3=3 B3=1 C3=1")
  expect tab.is_visible("The town stands again") and is_warning(tab)
  tab
}

test "a win that fits is saved with its moves, though a city is waiting" {
  set_time_limit(2m)
  tab = win_while_a_city_waits()
  tab.visit("/")
  expect town_shown(tab) == "Hamlet, 1 restored, 1 unaided No. 2" and tab.is_enabled("Undo")
  tab.click("City")
  expect height(tab, "B1") == "1–7"
}

test "a city that a hamlet has overtaken is saved with its move, once there's room" {
  set_time_limit(2m)
  tab = win_while_a_city_waits()
  make_room(tab)
  tab.click("Next number")
  expect not is_warning(tab)
  tab.visit("/")
  expect town_shown(tab) == "Hamlet, 1 restored, 1 unaided No. 2"
  tab.click("City")
  expect height(tab, "B1") == "5"
  tab.click("Undo")
  expect height(tab, "B1") == "1–7" and tab.is_disabled("Undo")
}
