// Steps and questions that the page tests share. They mostly play the first hamlet:
//
//       A  B  C       morning: B3 shaded, C2 sunny, C3 shaded
//    1  4  5 (1)      noon:    A2 shaded, B2 sunny, B3 sunny, C3 sunny
//    2  1 (5) 4       evening: A1 shaded, B3 sunny
//    3  5  3  2       The heights in parentheses are given.
import test_tabs { BrowserTab, css, open_tab }

pub const fresh_hamlet = "1–5 1–5 1 1–5 5 1–5 1–5 1–5 1–5"

// Few frames make a long test, or one of several tabs, much quicker.
pub fn open_town(slug: Str) -> BrowserTab {
  tab = open_tab("/?town={slug}")
  tab.set_frame_rate(1)
  tab
}

pub fn town_shown(tab: BrowserTab) -> Text {
  "{tab.name_of(css(".levels [aria-pressed=true]"))} {tab.texts(css(".town-number")).join("")}"
}

pub fn after_pressing(tab: BrowserTab, size: Str) -> Text {
  tab.click(size)
  town_shown(tab)
}

pub fn after_visiting(tab: BrowserTab, address: Str) -> Text {
  tab.visit(address)
  town_shown(tab)
}

// What the win message says of the first win.
pub fn first_win(tab: BrowserTab) -> Text {
  expect tab.is_visible("The town stands again")
  tab.texts(css(".record")).join("")
}

// What the Hamlet button shows, and what it tells a screen reader.
pub fn win_counts(tab: BrowserTab) -> (Text, Text) {
  (tab.texts(css(".wins, .unaided")).join(", "), tab.name_of(css(".levels [aria-pressed=true]")))
}

pub fn cell(name: Str) -> Text { css(".cell[aria-label^='{name}']") }

pub fn heights(tab: BrowserTab) -> Text { tab.texts(css(".cell .height")).join(" ") }

pub fn height(tab: BrowserTab, name: Str) -> Text {
  tab.texts(css(".cell[aria-label^='{name}'] .height")).join("")
}

pub fn has_no_moves(tab: BrowserTab) -> Bool { tab.is_disabled("Undo") and tab.is_disabled("Redo") }

// Settles some towers, as in "A1=4 B1=5".
pub fn build(tab: BrowserTab, towers: Str) {
  for tower in towers.words() {
    tab.click(cell(tower[..2]))
    tab.click("Exactly {tower[3..]}")
  }
}

pub fn build_by_keys(tab: BrowserTab, towers: Str) {
  for tower in towers.words() {
    tab.click(cell(tower[..2]))
    tab.press(tower[3..])
  }
}

pub fn played_in(slug: Str, towers: Str) -> BrowserTab {
  tab = open_town(slug)
  build(tab, towers)
  tab
}

pub fn make_a_move(tab: BrowserTab) {
  tab.click(css(".untouched:not(.untouched ~ *)"))
  tab.press("1")
}

pub fn solve_hamlet(tab: BrowserTab) { build(tab, "A1=4 B1=5 A2=1 C2=4 A3=5 B3=3 C3=2") }

// The color at a point of a canvas, in the units of a picture that's `width` across.
pub fn color_in(tab: BrowserTab, canvas: Str, width: F64, x: F64, y: F64) -> Text {
  scale = tab.bounding_box(css(canvas)).width / width
  color = tab.color_at(css(canvas), x * scale, y * scale)
  "#{color.r.hex(2)}{color.g.hex(2)}{color.b.hex(2)}"
}
