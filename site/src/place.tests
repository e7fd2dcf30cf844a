// Which town the sizes' buttons open, and which the page opens by itself.
import json
import random
import test_tabs { css, open_tab }
import ./playing {
  after_pressing, after_visiting, build, cell, height, heights, make_a_move, open_town, played_in,
  town_shown,
}
import ./rules/helpers { hamlet }
import ./rules/level { Level, TownId }
import ./rules/progress { Progress }
import ./saves { all_stored, plant_save, save_after, stored_save }

with test_tabs

test "after a look at a friend's link, the size's button goes back to the place" {
  set_time_limit(2m)
  tab = played_in("city-7", "C1=5")
  expect after_visiting(tab, "/?town=city-4821") == "City No. 4821"
  tab.reload()
  expect town_shown(tab) == "City No. 4821"
  expect after_pressing(tab, "City") == "City No. 7" and height(tab, "C1") == "5"
  expect tab.address() == "/?town=city-7"
  tab.click("Undo")
  expect height(tab, "C1") == "1–7"
}

test "a move in a linked town makes it the place, and the earlier place keeps its plan" {
  set_time_limit(2m)
  tab = played_in("city-7", "C1=5")
  tab.visit("/?town=city-1")
  build(tab, "B1=5")
  tab.click("Hamlet")
  expect after_pressing(tab, "City") == "City No. 1" and height(tab, "B1") == "5"
  expect after_visiting(tab, "/?town=city-7") == "City No. 7" and height(tab, "C1") == "5"
}

test "a town that a link opened is still there after a look at another level, once it's moved in" {
  (is_moved, expected) = each((false, "Hamlet No. 1"), (true, "Hamlet No. 70"))
  tab = open_tab("/?town=hamlet-70")
  if is_moved { make_a_move(tab) }
  tab.click("Village")
  tab.click("Hamlet")
  expect town_shown(tab) == expected
}

test "an address that names no town opens the latest place of any size" {
  set_time_limit(2m)
  tab = played_in("city-7", "C1=5")
  tab.visit("/?town=hamlet-2")
  build(tab, "A1=5")
  tab.visit("/?town=village-2")
  expect after_visiting(tab, "/") == "Hamlet No. 2"
  expect after_visiting(tab, "/?town=city-3.") == "Hamlet No. 2"
  expect tab.is_visible("That link names no town, so Hamlet No. 2 was opened instead.")
  expect after_pressing(tab, "Village") == "Village No. 1"
  expect after_pressing(tab, "City") == "City No. 7"
}

test "a press that changes no plan isn't a move, and Undo is" {
  set_time_limit(2m)
  tab = played_in("hamlet-2", "A1=5")
  tab.click("Next number")
  build(tab, "B1=5")
  tab.click("Previous number")
  tab.type("Sun", "20")
  tab.click(cell("C1"))
  tab.press("4")
  expect after_pressing(tab, "Hamlet") == "Hamlet No. 3"

  for label in ["Previous number", "Undo", "Village"] { tab.click(label) }
  expect after_pressing(tab, "Hamlet") == "Hamlet No. 2"
  tab.click("Redo")
  expect height(tab, "A1") == "5"
}

test "Redo, going back, starting over and following a hint are moves, and asking for one isn't" {
  set_time_limit(3m)
  (presses, expected) = each(
    ("Redo", "Hamlet No. 1"),
    ("Start over", "Hamlet No. 1"),
    ("Hint,Go back 1 move", "Hamlet No. 1"),
    ("Hint,Tell me more,Erase A1", "Hamlet No. 1"),
    ("Hint,Tell me more", "Hamlet No. 2"),
  )

  tab = played_in("hamlet-1", "A1=2 B1=5")
  for label in ["Undo", "Next number"] { tab.click(label) }
  build(tab, "A1=5")
  tab.click("Previous number")
  for label in presses.split(',') { tab.click(label) }
  expect after_visiting(tab, "/") == expected
}

test "a hint gives no place to a size that has none" {
  tab = open_town("village-2")
  tab.click("Hint")
  expect after_visiting(tab, "/") == "Hamlet No. 1"
  expect after_pressing(tab, "Village") == "Village No. 1"
}

test "choosing the level that's open loses nothing" {
  tab = open_tab("/")
  build(tab, "A1=2")
  tab.click("Hamlet")
  expect tab.is_enabled("Undo") and tab.is_disabled("Previous number")
}

test "choosing the level that's open loses nothing, though another tab has another town of it" {
  set_time_limit(2m)
  tab = open_tab("/")
  build(tab, "A1=2")
  tab.click("Start over")
  _ = open_tab("/?town=hamlet-7")
  tab.click("Hamlet")
  expect town_shown(tab) == "Hamlet No. 1"
  tab.click("Undo")
  expect heights(tab) == "2 1–5 1 1–5 5 1–5 1–5 1–5 1–5"
}

test "whichever other town was saved last without a move, pressing what's already chosen changes nothing" {
  set_time_limit(3m)
  here = each(Level.hamlet, Level.village, Level.borough, Level.city)
  tab = open_town("{here.name}-2")
  for _ in 0..3 { tab.click(css("#hint")) }
  expect tab.is_enabled("Undo")

  before = tab.screen()
  for elsewhere in Level.all {
    var theirs = json.decode<Progress>(stored_save(tab))
    theirs.record(TownId { level: elsewhere, number: 3 }, [], false)
    plant_save(tab, json.encode(theirs))
    for group in [".levels", ".sketches", ".board"] {
      tab.click(css("{group} [aria-pressed=true]"))
      expect tab.screen() == before
    }
  }
}

test "another tab's move changes the place, but not the town that's open" {
  set_time_limit(2m)
  first = played_in("hamlet-2", "A1=5")
  _ = played_in("hamlet-5", "A1=3")
  expect town_shown(first) == "Hamlet No. 2" and first.address() == "/?town=hamlet-2"
  expect after_pressing(first, "Hamlet") == "Hamlet No. 5" and height(first, "A1") == "3"
}

test "a size's button finds a place that this tab hasn't yet heard of" {
  tab = played_in("hamlet-2", "A1=5")
  save = stored_save(tab)
  plant_save(tab, save.replace(`2},"moved`, `5},"moved`), is_heard: false)
  expect after_pressing(tab, "Hamlet") == "Hamlet No. 5"
}

test "flipping past 100 cities stores nothing, and keeps the place" {
  set_time_limit(5m)
  tab = played_in("city-7", "C1=5")
  before = all_stored(tab)
  expect before.map(it => it.0) == ["moves", "progress"]
  for _ in 0..100 { tab.click("Next number") }
  expect town_shown(tab) == "City No. 107" and all_stored(tab) == before
  expect after_pressing(tab, "City") == "City No. 7"
}

test "looking stores nothing, whether nothing is saved or the town is in an older save" {
  set_time_limit(2m)
  tab = open_town("hamlet-1")
  if each(false, true) { plant_save(tab, save_after(hamlet(2), 3)) }

  before = all_stored(tab)
  for label in ["Next number", "Next number", "Village", "Hamlet"] { tab.click(label) }
  tab.visit("/?town=village-9")
  expect all_stored(tab) == before
}

test "however two tabs look, ask and move, the places are the towns that were moved in last" {
  set_time_limit(3m)
  (sizes, tabs) = (["Hamlet", "Village"], [open_town("hamlet-1"), open_town("hamlet-1")])
  var rng = random.new(each(0..3)), shown = [(0, 1), (0, 1)], numbers = [1, 1], latest = 0
  for _ in 0..16 {
    player = rng.below(2)
    (size, number) = shown[player]
    match rng.below(4) {
      0 => {
        tabs[player].click("Next number")
        shown[player] = (size, number + 1)
      }
      1 => {
        chosen = rng.below(2)
        tabs[player].click(sizes[chosen])
        shown[player] = (chosen, numbers[chosen])
      }
      2 => if tabs[player].is_visible("Hint") { tabs[player].click("Hint") }
      else => {
        make_a_move(tabs[player])
        numbers[size] = number
        latest = size
      }
    }

    for index, tab in tabs {
      expect town_shown(tab) == "{sizes[shown[index].0]} No. {shown[index].1}"
    }
  }

  expect after_visiting(tabs[0], "/") == "{sizes[latest]} No. {numbers[latest]}"
  for index, name in sizes {
    expect after_pressing(tabs[0], name) == "{name} No. {numbers[index]}"
  }
}
