// How hints are counted, as the win message and the sizes' buttons report it.
import json
import test_tabs { css, open_tab }
import ./playing { first_win, open_town, played_in, solve_hamlet, town_shown, win_counts }
import ./rules/level { Level, TownId }
import ./rules/progress { Progress }
import ./saves { plant_save }

with test_tabs

test "a win by hints alone counts each press of Hint, and none of its later stages" {
  set_time_limit(2m)
  tab = open_town("hamlet-1")
  for _ in 0..3 * 12 { tab.click(css("#hint")) }
  expect first_win(tab) == "First restored with 12 hints"
  expect win_counts(tab) == ("1", "Hamlet, 1 restored")
}

test "a win by hand is unaided for good, whatever Undo, red marks and later hints there were" {
  set_time_limit(2m)
  tab = played_in("hamlet-1", "C2=2")
  expect tab.is_visible("A sketch disagrees")
  tab.click("Undo")
  solve_hamlet(tab)
  expect first_win(tab) == "First restored unaided"
  expect win_counts(tab) == ("1, 1 unaided", "Hamlet, 1 restored, 1 unaided")
  for label in ["Start over", "Hint"] { tab.click(label) }
  solve_hamlet(tab)
  tab.reload()
  expect first_win(tab) == "First restored unaided"
  expect win_counts(tab) == ("1, 1 unaided", "Hamlet, 1 restored, 1 unaided")
}

test "a win is counted once, and stays when the town is played again" {
  set_time_limit(2m)
  tab = open_tab("/")
  solve_hamlet(tab)
  for label in ["Undo", "Redo", "Next town", "Previous number", "Start over"] { tab.click(label) }
  expect town_shown(tab) == "Hamlet, 1 restored, 1 unaided No. 1" and tab.is_visible("Village")
}

test "every size's counts fit a phone" {
  var earlier = Progress {}
  for level in Level.all {
    for number in 1..=12 {
      earlier.record(TownId { level, number }, [], true, aid: :hints(0))
    }
  }

  tab = open_town("hamlet-1")
  plant_save(tab, json.encode(earlier))
  tab.resize(360, 740)
  expect tab.texts(css(".unaided")) == List.filled(4, "12 unaided")
  expect not tab.overflows_horizontally(css("html, .levels, .levels button"))
}
