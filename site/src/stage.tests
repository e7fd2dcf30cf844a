import test_tabs { css, open_tab, wait }
import ./playing { open_town, solve_hamlet }

with test_tabs

test "the model counts only the light that the plan makes certain" {
  tab = open_tab("/")

  // Column A faces the morning sun, and nothing can be taller than B2.
  expect tab.texts(css(".legend li")) == ["4 sunny", "0 shaded", "5 undecided"]
  solve_hamlet(tab)
  tab.type("Sun", "30")
  expect tab.texts(css(".time")) == ["Evening"]
  expect tab.texts(css(".legend li")) == ["7 sunny", "2 shaded"]
  tab.type("Sun", "6")
  expect tab.texts(css(".legend li")) == ["6 sunny", "3 shaded"]
}

test "a city's roofs are counted under its own season's sun" {
  tab = open_tab("/?town=city-1")

  // Column A and row 6 face the sun in the northeast, and nothing can shade C4, D5 or F5.
  expect tab.texts(css(".legend li")) == ["14 sunny", "0 shaded", "22 undecided"]
}

test "a win plays the day through, unless the player takes the sun" {
  set_time_limit(2m)
  tab = open_town("hamlet-1")
  solve_hamlet(tab)
  expect tab.texts(css(".time")) == ["Dawn"]
  wait(9s)
  expect tab.texts(css(".time")) == ["Dusk"]
  tab.click("Play the day")
  wait(2s)
  expect tab.texts(css(".time")) == ["Morning"]
  tab.type("Sun", "20")
  wait(3s)
  expect tab.value("Sun") == "20"
}
