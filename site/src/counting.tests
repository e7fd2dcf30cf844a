// How hints are counted, as the win message and the sizes' buttons report it.
import json
import random
import test_tabs { css }
import ./playing { build, first_win, heights, open_town, played_in, solve_hamlet, win_counts }
import ./rules/helpers { hamlet }
import ./rules/level { Level, TownId }
import ./rules/progress { Progress }
import ./saves { plant_save, save_after }

with test_tabs

test "a win by hints alone counts each press of Hint, and none of its later stages" {
  set_time_limit(2m)
  tab = open_town("hamlet-1")
  for _ in 0..3 * 12 { tab.click(css("#hint")) }
  expect first_win(tab) == "First restored with 12 hints"
  expect win_counts(tab) == ("1", "Hamlet, 1 restored")
}

test "a win by hand is unaided for good, whatever Undo, red marks and later hints there were" {
  set_time_limit(2m)
  tab = played_in("hamlet-1", "C2=2")
  expect tab.is_visible("A sketch disagrees")
  tab.click("Undo")
  solve_hamlet(tab)
  expect first_win(tab) == "First restored unaided"
  expect win_counts(tab) == ("1, 1 unaided", "Hamlet, 1 restored, 1 unaided")
  for label in ["Start over", "Hint"] { tab.click(label) }
  solve_hamlet(tab)
  tab.reload()
  expect first_win(tab) == "First restored unaided"
  expect win_counts(tab) == ("1, 1 unaided", "Hamlet, 1 restored, 1 unaided")
}

test "a hint counts through a new start and a reload, from any tab, and if it had to wait" {
  set_time_limit(2m)
  (is_elsewhere, is_full) = each((false, false), (true, false), (false, true), (true, true))
  tab = open_town("hamlet-1")
  asker = if is_elsewhere { open_town("hamlet-1") } else { tab }
  asker.set_storage_full(is_full)
  asker.click("Hint")
  asker.set_storage_full(false)
  build(tab, "A1=4")
  tab.click("Start over")
  tab.reload()
  solve_hamlet(tab)
  expect first_win(tab) == "First restored with 1 hint"
}

test "a first win that couldn't be saved keeps its record, and going back is free" {
  set_time_limit(2m)
  tab = open_town("hamlet-1")
  tab.set_storage_full(true)
  build(tab, "A1=2")
  for label in ["Hint", "Go back 1 move", "Hint"] { tab.click(label) }
  solve_hamlet(tab)
  for label in ["Start over", "Hint"] { tab.click(label) }
  tab.set_storage_full(false)
  tab.click("Undo")
  tab.reload()
  expect first_win(tab) == "First restored with 2 hints"
}

test "however two tabs ask while storage fills and empties, every hint is counted in the end" {
  set_time_limit(3m)
  tabs = [open_town("hamlet-1"), open_town("hamlet-1")]
  var rng = random.new(each(0..3))
  for _ in 0..6 {
    asker = tabs[rng.below(2)]
    asker.set_storage_full(rng.below(3) > 0)
    for label in ["Hint", "Next number", "Previous number"] { asker.click(label) }
  }

  tabs[0].set_storage_full(false)
  solve_hamlet(tabs[0])
  for tab in tabs { expect first_win(tab) == "First restored with 6 hints" }
}

test "counting a hint doesn't undo a move that this tab hasn't yet heard of" {
  tab = open_town("hamlet-1")
  save = save_after(hamlet(1), 0)
  moved = save.replace(`[{"low":1,"high":5}`, `[{"low":4,"high":4}`)
  plant_save(tab, moved, is_heard: false)
  tab.click("Hint")
  tab.reload()
  expect heights(tab).starts_with("4 1–5 ")
}

test "every size's counts fit a phone" {
  var earlier = Progress {}
  for level in Level.all {
    for number in 1..=12 {
      earlier.record(TownId { level, number }, [], true, aid: :hints(0))
    }
  }

  tab = open_town("hamlet-1")
  plant_save(tab, json.encode(earlier))
  tab.resize(360, 740)
  expect tab.texts(css(".unaided")) == List.filled(4, "12 unaided")
  expect not tab.overflows_horizontally(css("html, .levels, .levels button"))
}
