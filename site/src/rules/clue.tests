import ./helpers { morning_clue, plan_of }

test "a mark is met or broken as soon as the ranges decide it" {
  shaded = morning_clue("B1", :shaded)
  expect shaded.verdict(plan_of("4-5 1-2")) == :met
  expect shaded.verdict(plan_of("3-5 1-2")) == :open
  expect shaded.verdict(plan_of("1-4 2-5")) == :open
  expect shaded.verdict(plan_of("1-3 2-5")) == :broken
}

test "a roof on the sun's edge of the town is always sunny" {
  expect morning_clue("A1", :sunny).verdict(plan_of("1-5 1-5")) == :met
}
