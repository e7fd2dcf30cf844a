// Which town an address opens.
import test_tabs { becomes_true, css, open_tab }
import ./playing { heights, make_a_move, open_town, town_shown }

with test_tabs

test "a link opens its town" {
  tab = open_tab("/?town=city-9999")
  expect town_shown(tab) == "City No. 9999" and tab.is_disabled("Next number")
  expect tab.texts(css("#sketch-morning .caption")) == ["Sun in the northeast", "1 floor per plot"]
}

// The generator's own tests run as native code, and the page runs it as JavaScript.
test "a link gives the same city in the browser as in the generator's tests" {
  tab = open_tab("/?town=city-9999")
  expect heights(tab).replace("1–7", ".").replace(" ", "") == ".33.........4.2........2......6.2..."
  expect tab.name_of(css("#sketch-noon canvas"))
    == "A2 shaded, B3 shaded, B4 sunny, D2 shaded, D6 shaded, E2 sunny, F3 sunny, F6 shaded"
}

test "a link that names no town opens the latest one, and says so" {
  set_time_limit(2m)
  notice = "That link names no town, so Village No. 2 was opened instead."
  tab = open_town("village-2")
  for _ in 0..3 { tab.click(css("#hint")) }
  played = heights(tab)
  for slug in ["city-3.", "city-0", "city-10000"] {
    tab.visit("/?town={slug}")
    expect town_shown(tab) == "Village No. 2" and heights(tab) == played
    expect tab.is_enabled("Start over") and tab.is_visible(notice)
  }

  tab.click("Dismiss")
  expect becomes_true(2s, () => not tab.is_visible(notice))
  for address in ["/?town=city-3", "/?town=city-03", "/"] {
    tab.visit(address)
    expect town_shown(tab) == "City No. 3" and tab.count(css(".toast")) == 0
    make_a_move(tab)
  }
}

test "however a link is cut or added to, it opens the town that it spells, or says it hasn't" {
  set_time_limit(3m)
  whole = "village-12"
  tab = open_town("hamlet-5")
  make_a_move(tab)
  cut = List.filled_by(whole.size + 1, size => "{whole[..size]}")
  for slug in cut + [")", "%20", "/", "3", "345", "%FF"].map(it => whole + it) {
    latest = town_shown(tab)
    tab.visit("/?from=ann&town={slug}#top")
    if tab.address() == "/?town={slug}" {
      expect tab.count(css(".toast")) == 0
      make_a_move(tab)
    } else {
      expect tab.is_visible("That link names no town, so {latest} was opened instead.")
      expect town_shown(tab) == latest
    }
  }

  tab.visit("/?from=ann#top")
  expect town_shown(tab) == "Village No. 123" and tab.count(css(".toast")) == 0
}
