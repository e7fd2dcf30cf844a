// Saves and moves that can't be read, in whole or in part.
import test_tabs { css, wait }
import ./playing { build, fresh_hamlet, has_no_moves, heights, open_town, played_in, town_shown }
import ./saves {
  blank_tab_with_first_save, open_with_save, plant_moves, plant_save, stored_moves, stored_save,
}

with test_tabs

const won_hamlet =
  `{"town":{"level":"hamlet","number":1},"ranges":[{"low":2,"high":4}],"was_won":true}`

const damaged_village = `{"town":{"level":"village","number":1},"ranges":7,"was_won":true}`
const damage_notice = "Some saved progress couldn't be read."

fn save_of(towns: [Str]) -> Text { `{"visits":[` + towns.join(",") + "]}" }

test "a damaged town starts afresh, the others keep their plans and wins, and that's said once" {
  save = save_of([won_hamlet, damaged_village])
  tab = open_with_save(save)
  expect heights(tab).starts_with("2–4 ") and tab.is_visible("Hamlet, 1 restored")
  tab.click("Village")
  expect heights(tab).starts_with("1–6 ") and tab.count(css(".toast"), showing: damage_notice) == 1

  tab.reload()
  tab.click("Hamlet, 1 restored")
  expect heights(tab).starts_with("2–4 ") and not tab.is_visible(damage_notice)
  expect tab.stored(:unsent, "progress.unread") == save
}

test "a save that can't be read at all is set aside, and that's said once" {
  tab = open_with_save("oops")
  expect heights(tab) == fresh_hamlet and tab.is_visible(damage_notice)
  build(tab, "A1=4")
  tab.reload()
  expect heights(tab).starts_with("4 ") and not tab.is_visible(damage_notice)
  expect tab.stored(:unsent, "progress.unread") == "oops"
}

test "damaged receipts cost no plan, count, place or Undo, and that's said once" {
  set_time_limit(2m)
  tab = open_town("hamlet-2")
  tab.click("Hint")
  build(tab, "A1=5 B1=5 A2=3 A3=3 B3=1 C3=1")
  save = stored_save(tab)
  plant_save(tab, save.cut_text(`"receipts":`).0 + `"receipts":7}`, is_heard: false)
  tab.visit("/")
  expect town_shown(tab) == "Hamlet, 1 restored No. 2" and tab.is_enabled("Undo")
  expect tab.is_visible("First restored with 1 hint") and tab.is_visible(damage_notice)
  tab.reload()
  expect tab.is_visible("First restored with 1 hint") and not tab.is_visible(damage_notice)
}

test "the notice stays until it's dismissed, and play goes on before and after" {
  tab = open_with_save("oops")
  tab.press("3")
  wait(1m)
  expect tab.is_visible(damage_notice)
  tab.click("Dismiss")
  wait(2s)
  for key in ["right", "2"] { tab.press(key) }
  expect heights(tab).ends_with(" 3 2") and not tab.is_visible(damage_notice)
}

test "the first version's save may have a damaged town too" {
  tab = blank_tab_with_first_save(save_of([damaged_village, won_hamlet]))
  tab.visit("/")
  expect heights(tab).starts_with("2–4 ") and tab.is_visible(damage_notice)
  tab.reload()
  expect tab.is_visible("Hamlet, 1 restored") and not tab.is_visible(damage_notice)
}

test "a bad link and a damaged save lead to the first town" {
  tab = blank_tab_with_first_save(`{"visits": 7}`)
  tab.visit("/?town=city-0")
  expect heights(tab) == fresh_hamlet
  plant_save(tab, `{"visits": 7}`, is_heard: false)
  tab.visit("/?town=city-0")
  expect heights(tab) == fresh_hamlet
}

test "damage that comes during play is reported once, even if storage is full" {
  set_time_limit(2m)
  save = save_of([won_hamlet, damaged_village])
  tab = open_with_save(save_of([won_hamlet]))
  plant_save(tab, save, is_heard: each(true, false))
  tab.set_storage_full(true)
  build(tab, "B1=5 A2=1")
  tab.set_storage_full(false)
  build(tab, "C2=4")
  expect tab.count(css(".toast"), showing: damage_notice) == 1

  tab.reload()
  expect heights(tab).starts_with("2–4 5 1 1 5 4 ") and tab.is_visible("Hamlet, 1 restored")
  expect not tab.is_visible(damage_notice) and tab.stored(:unsent, "progress.unread") == save
}

test "damage that there was no room to mend is mended at the next change of town" {
  tab = open_with_save(save_of([won_hamlet]))
  plant_save(tab, save_of([won_hamlet, damaged_village]), is_heard: false)
  tab.set_storage_full(true)
  tab.reload()
  expect tab.is_visible(damage_notice)
  tab.set_storage_full(false)
  tab.click("Village")
  tab.reload()
  expect tab.is_visible("Hamlet, 1 restored") and not tab.is_visible(damage_notice)
}

test "a town's damaged moves are dropped, and cost nothing else" {
  set_time_limit(2m)
  tab = played_in("village-1", "A1=4")
  tab.click("Hamlet")
  build(tab, "A1=4 B1=5 A2=2")
  tab.click("Undo")
  shelf = stored_moves(tab)
  plant_moves(tab, shelf.replace("[1,5,5]", each("oops", "[1,3,3]")), is_heard: false)
  tab.reload()
  expect heights(tab) == "4 5 1 1–5 5 1–5 1–5 1–5 1–5" and has_no_moves(tab)
  expect tab.count(css(".toast")) == 0

  build(tab, "A2=1")
  tab.reload()
  expect tab.is_enabled("Undo") and tab.stored_keys(:unsent) == ["moves", "progress"]
  tab.click("Village")
  expect tab.is_enabled("Undo")
}
