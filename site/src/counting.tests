// How hints are counted, as the win message and the sizes' buttons report it.
import json
import random
import test_tabs { BrowserTab, css }
import ./playing { build, cell, heights, open_town, played_in, solve_hamlet }
import ./rules/helpers { fresh_game, hamlet, plot, won_game }
import ./rules/level { Level, TownId }
import ./rules/plan { exactly }
import ./rules/progress { Progress }
import ./saves { open_with_save, plant_save, save_after }

with test_tabs

// What the win message says of the first win.
fn record(tab: BrowserTab) -> Text {
  expect tab.is_visible("The town stands again")
  tab.texts(css(".record")).join("")
}

// What the Hamlet button shows, and what it tells a screen reader.
fn counts(tab: BrowserTab) -> (Text, Text) {
  (tab.texts(css(".wins, .unaided")).join(", "), tab.name_of(css(".levels [aria-pressed=true]")))
}

test "a win by hints alone counts each press of Hint, and none of its later stages" {
  set_time_limit(2m)
  tab = open_town("hamlet-1")
  for _ in 0..3 * 12 { tab.click(css("#hint")) }
  expect record(tab) == "First restored with 12 hints"
  expect counts(tab) == ("1", "Hamlet, 1 restored")
}

test "a win by hand is unaided for good, whatever Undo, red marks and later hints there were" {
  set_time_limit(2m)
  tab = played_in("hamlet-1", "C2=2")
  expect tab.is_visible("A sketch disagrees")
  tab.click("Undo")
  solve_hamlet(tab)
  expect record(tab) == "First restored unaided"
  expect counts(tab) == ("1, 1 unaided", "Hamlet, 1 restored, 1 unaided")
  for label in ["Start over", "Hint"] { tab.click(label) }
  solve_hamlet(tab)
  tab.reload()
  expect record(tab) == "First restored unaided"
  expect counts(tab) == ("1, 1 unaided", "Hamlet, 1 restored, 1 unaided")
}

test "a hint counts through a new start and a reload, from any tab, and if it had to wait" {
  set_time_limit(2m)
  (is_elsewhere, is_full) = each((false, false), (true, false), (false, true), (true, true))
  tab = open_town("hamlet-1")
  asker = if is_elsewhere { open_town("hamlet-1") } else { tab }
  asker.set_storage_full(is_full)
  asker.click("Hint")
  asker.set_storage_full(false)
  build(tab, "A1=4")
  tab.click("Start over")
  tab.reload()
  solve_hamlet(tab)
  expect record(tab) == "First restored with 1 hint"
}

test "a first win that couldn't be saved keeps its record, and going back is free" {
  set_time_limit(2m)
  tab = open_town("hamlet-1")
  tab.set_storage_full(true)
  build(tab, "A1=2")
  for label in ["Hint", "Go back 1 move", "Hint"] { tab.click(label) }
  solve_hamlet(tab)
  for label in ["Start over", "Hint"] { tab.click(label) }
  tab.set_storage_full(false)
  tab.click("Undo")
  tab.reload()
  expect record(tab) == "First restored with 2 hints"
}

test "however two tabs ask while storage fills and empties, every hint is counted in the end" {
  set_time_limit(3m)
  tabs = [open_town("hamlet-1"), open_town("hamlet-1")]
  var rng = random.new(each(0..3))
  for _ in 0..6 {
    asker = tabs[rng.below(2)]
    asker.set_storage_full(rng.below(3) > 0)
    for label in ["Hint", "Next number", "Previous number"] { asker.click(label) }
  }

  tabs[0].set_storage_full(false)
  solve_hamlet(tabs[0])
  for tab in tabs { expect record(tab) == "First restored with 6 hints" }
}

test "counting a hint doesn't undo a move that this tab hasn't yet heard of" {
  tab = open_town("hamlet-1")
  save = save_after(hamlet(1), 0)
  moved = save.replace(`[{"low":1,"high":5}`, `[{"low":4,"high":4}`)
  plant_save(tab, moved, is_heard: false)
  tab.click("Hint")
  tab.reload()
  expect heights(tab).starts_with("4 1–5 ")
}

// Hamlet 1 has A1 at 2, hamlet 2 is won, and hamlet 3 was only opened.
fn older_save() -> Text {
  var earlier = Progress {}
  for number in 1..=3 {
    var game = if number == 2 { won_game(hamlet(number)) } else { fresh_game(hamlet(number)) }
    if number == 1 { game.set(plot("A1"), exactly(2)) }
    earlier.record(hamlet(number), game.ranges(), game.is_won())
  }

  save = json.encode(earlier)
  expect not save.contains("aid")
  save
}

test "of an older save's towns, only one that was merely opened gets a count" {
  set_time_limit(2m)
  tab = open_with_save(older_save())
  expect tab.is_disabled("Undo")
  build(tab, "B1=5")
  tab.click("Hint")
  expect tab.is_visible("There's a mistake in your plan")
  expect tab.texts(css(".guide button")) == ["Tell me more"]
  for label in ["Tell me more", "Erase A1"] { tab.click(label) }
  solve_hamlet(tab)
  expect record(tab) == ""
  tab.click("Next town")
  expect record(tab) == ""
  tab.click("Next town")
  for tower in "A1=4 B1=5 C1=1 A2=4 B2=2 C2=2 A3=5 B3=1 C3=2".words() {
    tab.click(cell(tower[..2]))
    tab.press(tower[3..])
  }

  expect record(tab) == "First restored unaided"
  expect counts(tab) == ("3, 1 unaided", "Hamlet, 3 restored, 1 unaided")
}

test "starting over doesn't give an older save's town a count" {
  set_time_limit(2m)
  tab = open_with_save(older_save())
  tab.click("Start over")
  tab.reload()
  solve_hamlet(tab)
  expect record(tab) == ""
}

test "every size's counts fit a phone" {
  var earlier = Progress {}
  for level in Level.all {
    for number in 1..=12 {
      earlier.record(TownId { level, number }, [], true, aid: :hints(0))
    }
  }

  tab = open_town("hamlet-1")
  plant_save(tab, json.encode(earlier))
  tab.resize(360, 740)
  expect tab.texts(css(".unaided")) == List.filled(4, "12 unaided")
  expect not tab.overflows_horizontally(css("html, .levels, .levels button"))
}
