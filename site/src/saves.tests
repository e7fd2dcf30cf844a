// How the page tests plant a save in the browser, and see what has been saved.
import json
import test_tabs { BrowserTab, TabStorageArea, open_blank_tab, role }
import ./playing { open_town }
import ./rules/helpers { fresh_game }
import ./rules/level { TownId }
import ./rules/progress { Progress }

pub fn stored_save(tab: BrowserTab) -> Text {
  tab.stored(:unsent, "progress") else panic("nothing is saved")
}

pub fn stored_moves(tab: BrowserTab) -> Text {
  tab.stored(:unsent, "moves") else panic("no moves are saved")
}

pub fn all_stored(tab: BrowserTab) -> List<(Text, Text?)> {
  TabStorageArea.all.flat_map(area => tab.stored_keys(area).map(it => (it, tab.stored(area, it))))
}

// The tab takes what's planted for another tab's save, if it hears of it.
pub fn plant_save(tab: BrowserTab, save: Str, is_heard: Bool = true) {
  tab.store(:unsent, "progress", save, is_heard: is_heard)
}

pub fn plant_moves(tab: BrowserTab, shelf: Str, is_heard: Bool = true) {
  tab.store(:unsent, "moves", shelf, is_heard: is_heard)
}

// A test can reach the save only once the page has been open.
pub fn open_with_save(save: Str, slug: Str = "hamlet-1") -> BrowserTab {
  tab = open_town(slug)
  plant_save(tab, save, is_heard: false)
  tab.reload()
  tab
}

// Puts the save where the page's first version kept it.
pub fn blank_tab_with_first_save(save: Str) -> BrowserTab {
  tab = open_blank_tab()
  tab.store(:local, "progress", save)
  tab
}

// A save in which a town has been played by this many hints, or until it was won.
pub fn save_after(town: TownId, hints: Int) -> Text {
  var game = fresh_game(town), saved = Progress {}
  for _ in 0..hints {
    if game.hint() is some(:step(found)) { game.set(found.plot, found.range) }
  }

  saved.record(town, game.ranges(), game.is_won())
  json.encode(saved)
}

// The towers are at their heights at once, without growing.
pub fn open_after_hints(town: TownId, hints: Int) -> BrowserTab {
  tab = blank_tab_with_first_save(save_after(town, hints))
  tab.set_reduced_motion(true)
  tab.visit("/")
  tab
}

// Whether the page says that a save failed. If it does, it has to tell a screen reader too.
pub fn is_warning(tab: BrowserTab) -> Bool {
  words = "couldn't be saved"
  is_shown = tab.screen().contains(words)
  expect is_shown == tab.texts(role(:alert)).any(it => it.contains(words))
  is_shown
}
