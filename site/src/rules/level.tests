test "a town's slug reads back" (town: TownId) { expect TownId.from_slug(town.slug()) == town }

test "other text names no town" {
  expect TownId.from_slug(each("", "city", "city-0", "city--1", "city-10000", "farm-1")) is none
}
