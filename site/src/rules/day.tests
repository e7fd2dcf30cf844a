import ./helpers { from_east, from_south, from_west }

test "in spring the sketches look along the rows and the columns" {
  expect Hour.all.map(hour => Season.spring.sun_of(hour)) == [from_east, from_south, from_west]
}

test "in winter and summer the low suns shine along the diagonals" {
  expect Season.winter.sun_of(:morning) == Sun { across: -12, down: -12, rise: 6 }
  expect Season.winter.sun_of(:evening) == Sun { across: 12, down: -12, rise: 4 }
  expect Season.summer.sun_of(:morning) == Sun { across: -12, down: 12, rise: 12 }
  expect Season.summer.sun_of(:evening) == Sun { across: 12, down: 12, rise: 6 }
}

test "the sun moves a little at a time, climbing until noon and then sinking" (season: Season) {
  for time in 0..dusk {
    (now, next) = (season.sun_at(time), season.sun_at(time + 1))
    expect 1 <= (next.across - now.across).abs() + (next.down - now.down).abs() <= 3
    expect if time < 18 { next.rise >= now.rise } else { next.rise <= now.rise }
  }
}
