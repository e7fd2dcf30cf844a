test "a sun is described by its compass point and its slope" {
  summer_morning = Sun { across: -12, down: 12, rise: 18 }
  expect (direction(summer_morning), slope(summer_morning)) == ("northeast", "3 floors per 2 plots")
  winter_evening = Sun { across: 12, down: -12, rise: 4 }
  expect (direction(winter_evening), slope(winter_evening)) == ("southwest", "1 floor per 3 plots")
}
