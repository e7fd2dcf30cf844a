// Saves that earlier versions of the page wrote, which have to open as they always did.
import json
import test_tabs { css }
import ./playing {
  after_pressing, after_visiting, build, build_by_keys, first_win, fresh_hamlet, heights,
  make_a_move, solve_hamlet, town_shown, win_counts,
}
import ./rules/helpers { fresh_game, hamlet, plot, town_named, won_game }
import ./rules/level { TownId }
import ./rules/plan { Range, exactly }
import ./rules/progress { Progress }
import ./saves { blank_tab_with_first_save, open_with_save, stored_save }

with test_tabs

test "a plan that the first version saved still opens, and is saved in the same form, with its place and a receipt" {
  save = `{"visits":[{"town":{"level":"hamlet","number":1},"ranges":[`
    + `{"low":2,"high":4},{"low":5,"high":5},{"low":1,"high":1},`
    + `{"low":1,"high":2},{"low":5,"high":5},{"low":3,"high":5},`
    + `{"low":1,"high":5},{"low":3,"high":3},{"low":1,"high":4}],"was_won":true}]}`
  tab = blank_tab_with_first_save(save)
  tab.visit("/")
  expect heights(tab) == "2–4 5 1 1–2 5 3–5 1–5 3 1–4"
  expect town_shown(tab) == "Hamlet, 1 restored No. 1"
  build(tab, "A1=4")
  written = stored_save(tab)
  moved_at = json.parse(written).at("places").item(0).at("moved_at_ms").int()
  sender = json.parse(written).at("receipts").item(0).item(0).int()
  expect written
    == `{"places":[{"town":{"level":"hamlet","number":1},"moved_at_ms":`
      + "{moved_at}"
      + "}],"
      + save[1..save.size - 1].replace(`"low":2`, `"low":4`)
      + `,"receipts":[[`
      + "{sender},{moved_at}]]\}"
}

test "every town that the first version saved is carried over once, and its save is left alone" {
  set_time_limit(2m)
  var earlier = Progress {}
  earlier.record(TownId { level: :village, number: 1 }, [Range { low: 3, high: 4 }], true)
  earlier.record(TownId { level: :hamlet, number: 1 }, [Range { low: 2, high: 4 }], false)
  tab = blank_tab_with_first_save(json.encode(earlier))
  tab.set_storage_full(each(false, true))
  tab.visit("/")
  expect heights(tab).starts_with("2–4 1–5")

  tab.set_storage_full(false)
  tab.click("Start over")
  tab.reload()
  expect heights(tab) == fresh_hamlet
  tab.click("Village, 1 restored")
  expect heights(tab).starts_with("3–4 1–6")
  expect tab.stored(:local, "progress") == json.encode(earlier)
}

// Hamlet 1 has A1 at 2, hamlet 2 is won, and hamlet 3 was only opened.
fn older_save() -> Text {
  var earlier = Progress {}
  for number in 1..=3 {
    var game = if number == 2 { won_game(hamlet(number)) } else { fresh_game(hamlet(number)) }
    if number == 1 { game.set(plot("A1"), exactly(2)) }
    earlier.record(hamlet(number), game.ranges(), game.is_won())
  }

  save = json.encode(earlier)
  expect not save.contains("aid")
  save
}

test "of an older save's towns, only one that was merely opened gets a count" {
  set_time_limit(2m)
  tab = open_with_save(older_save())
  expect tab.is_disabled("Undo")
  build(tab, "B1=5")
  tab.click("Hint")
  expect tab.is_visible("There's a mistake in your plan")
  expect tab.texts(css(".guide button")) == ["Tell me more"]
  for label in ["Tell me more", "Erase A1"] { tab.click(label) }
  solve_hamlet(tab)
  expect first_win(tab) == ""
  tab.click("Next town")
  expect first_win(tab) == ""
  tab.click("Next town")
  build_by_keys(tab, "A1=4 B1=5 C1=1 A2=4 B2=2 C2=2 A3=5 B3=1 C3=2")
  expect first_win(tab) == "First restored unaided"
  expect win_counts(tab) == ("3, 1 unaided", "Hamlet, 3 restored, 1 unaided")
}

test "starting over doesn't give an older save's town a count" {
  set_time_limit(2m)
  tab = open_with_save(older_save())
  tab.click("Start over")
  tab.reload()
  solve_hamlet(tab)
  expect first_win(tab) == ""
}

test "an older save opens the towns that it opened last, until there's a move" {
  set_time_limit(2m)
  var earlier = Progress {}
  for slug in ["hamlet-4", "village-3", "hamlet-2"] {
    earlier.record(town_named(slug), [], false, aid: :hints(0))
  }

  tab = open_with_save(json.encode(earlier), slug: "hamlet-4")
  tab.click("Hint")
  expect after_visiting(tab, "/") == "Hamlet No. 2"
  tab.visit("/?town=hamlet-4")
  make_a_move(tab)
  expect after_pressing(tab, "Village") == "Village No. 3"
  expect after_visiting(tab, "/") == "Hamlet No. 4"
}
