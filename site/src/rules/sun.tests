import ./helpers { from_east, from_south, from_west, plot, town_of }

fn shaded(rows: Str, sun: Sun) -> Text {
  town = town_of(rows)
  roofs = grid.plots(town.side).filter(roof => sun.light_on(town, roof) == :shaded)
  roofs.map(roof => roof.name()).join(" ")
}

test "a shadow falls away from the sun" {
  expect shaded("111 151 111", from_east) == "C2"
  expect shaded("111 151 111", from_south) == "B3"
  expect shaded("111 151 111", from_west) == "A2"
  expect shaded("111 151 111", Sun { across: -12, down: -12, rise: 12 }) == "C3"
}

test "a tower that only touches the ray casts no shade" {
  expect shaded("211 111 111", from_east) == ""
  expect shaded("311 111 111", from_east) == "B1"
  expect shaded("411 111 111", from_east) == "B1 C1"
}

test "a slope of a half isn't rounded up" {
  expect shaded("1112 1111 1111 1111", from_west) == "C1"
  expect shaded("1113 1111 1111 1111", from_west) == "A1 B1 C1"
}

test "a far tower shades a roof over a near one that doesn't" {
  expect shaded("421 111 111", from_east) == "B1 C1"
}

test "a ray between the compass points passes over the nearest plots" {
  crossings = Sun { across: 12, down: 4, rise: 8 }.crossings(plot("A1"), 5)
  expect crossings.map(it => "{it.plot.name()}+{it.headroom}") == ["B1+0", "C2+1", "D2+2", "E2+2"]
}
