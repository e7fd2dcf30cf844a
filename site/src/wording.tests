import ./rules/deduction { deduce }
import ./rules/helpers { morning_clue, plan_of }
import ./rules/sun { Light }

test "a sun is described by its compass point and its slope" {
  summer_morning = Sun { across: -12, down: 12, rise: 18 }
  expect (direction(summer_morning), slope(summer_morning)) == ("northeast", "3 floors per 2 plots")
  winter_evening = Sun { across: 12, down: -12, rise: 4 }
  expect (direction(winter_evening), slope(winter_evening)) == ("southwest", "1 floor per 3 plots")
}

fn hint_for(top_row: Str, light: Light) -> Text? {
  reasoning(try deduce(plan_of(top_row), morning_clue("B1", light)), plan_of(top_row))
}

test "each kind of deduction gives its reason" {
  expect hint_for("1-5 1-2", :sunny)
    == "B1 is sunny in the morning, and has at most 2 floors. "
      + "To let the light by, A1 can have at most 3 floors."
  expect hint_for("4-5 1-5", :sunny)
    == "B1 is sunny in the morning, though A1 has at least 4 floors. "
      + "To clear that shadow, B1 needs at least 3 floors."
  expect hint_for("1-3 1-5", :shaded)
    == "B1 is shaded in the morning, but nothing toward the sun "
      + "could shade it if it had 2 floors. So B1 can have at most 1 floor."
  expect hint_for("1-5 2-3", :shaded)
    == "B1 is shaded in the morning, and has at least 2 floors. "
      + "Only A1 could shade it, and for that it needs at least 4 floors."
}

test "a mark's words name just the towers that could reach its ray" {
  (sunny, shaded) = (morning_clue("F1", :sunny), morning_clue("F1", :shaded))
  expect meaning(sunny, sunny.margins(6, 5))
    == "So E1 is at most 1 taller, D1 at most 2 taller and C1 at most 3 taller."
  expect meaning(shaded, shaded.margins(6, 5))
    == "So E1 is at least 2 taller, D1 at least 3 taller or C1 at least 4 taller."
}
