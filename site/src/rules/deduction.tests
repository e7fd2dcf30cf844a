import ./helpers { morning_clue, plan_of, plot }

test "a sunny roof caps the towers toward the sun" {
  expect narrowed(plan_of("1-9 1-9 2"), [morning_clue("C1", :sunny)]) == plan_of("1-4 1-3 2")
}

test "a sunny roof has to clear the shadow of each tower toward the sun" {
  expect narrowed(plan_of("7 2 1-9"), [morning_clue("C1", :sunny)]) == plan_of("7 2 5-9")
  expect deduce(plan_of("7 2 1-9"), morning_clue("C1", :sunny))?.reason
    == :reaches_light(plot("A1"))
}

test "a shaded roof lies under the highest shadow that could reach it" {
  expect narrowed(plan_of("1-8 1-4 1-9"), [morning_clue("C1", :shaded)]) == plan_of("1-8 1-4 1-5")
}

test "a tower is raised to cast a shadow only if no other could" {
  clues = [morning_clue("C1", :shaded)]
  expect narrowed(plan_of("1-9 1-3 2"), clues) == plan_of("5-9 1-3 2")
  expect narrowed(plan_of("1-9 1-4 2"), clues) == plan_of("1-9 1-4 2")
}

test "one deduction leads to the next" {
  clues = [morning_clue("C1", :shaded), morning_clue("B1", :shaded)]
  expect narrowed(plan_of("1-5 1-5 2-5"), clues) == plan_of("5 1-3 2")
}

test "nothing follows from a broken mark" {
  expect deduce(plan_of("5-9 1-2"), morning_clue("B1", :sunny)) is none
  expect deduce(plan_of("1-2 1-9"), morning_clue("B1", :shaded)) is none
}
