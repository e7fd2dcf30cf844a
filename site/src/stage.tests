import test_tabs { css, open_tab }
import ./playing { solve_hamlet }

with test_tabs

test "the model counts only the light that the plan makes certain" {
  tab = open_tab("/")

  // Column A faces the morning sun, and nothing can be taller than B2.
  expect tab.texts(css(".legend li")) == ["4 sunny", "0 shaded", "5 undecided"]
  solve_hamlet(tab)
  tab.type("Sun", "30")
  expect tab.texts(css(".time")) == ["Evening"]
  expect tab.texts(css(".legend li")) == ["7 sunny", "2 shaded"]
  tab.type("Sun", "6")
  expect tab.texts(css(".legend li")) == ["6 sunny", "3 shaded"]
}
