import ./helpers { hamlet, town_named }

fn place(slug: Str, at: Int) -> Place { Place { town: town_named(slug), moved_at_ms: at } }

// The latest place, and then each size's.
fn opened(places: [Place]) -> Text {
  ([latest(places)] + Level.all.map(it => latest_at(places, it))).map(it => it.slug()).join(" ")
}

test "with no places, every size opens its first town" {
  expect opened([]) == "hamlet-1 hamlet-1 village-1 borough-1 city-1"
}

test "whatever the clock says, each size's place is the town that was moved in last" (
  moves: List<Place>,
) {
  var places = List<Place>()
  for it in moves {
    places = with_new_place(places, NewPlace { place: it, seen: places })
  }

  expect latest(places) == (moves.last()?.town else hamlet(1))
  for level in Level.all {
    numbers = [1] + moves.filter(it => it.town.level == level).map(it => Int(it.town.number))
    expect latest_at(places, level).number == numbers.last()
    expect places.count(it => it.town.level == level) <= 1
  }
}

test "moves that waited for room leave the same places, in whatever order they arrive" (
  moves: List<(TownId, u8)>,
) {
  var arrivals = List<(u8, NewPlace)>(), on_time = List<Place>(), late = List<Place>()
  for now, (town, delay) in moves {
    added = NewPlace { place: Place { town, moved_at_ms: now }, seen: [] }
    arrivals.push((delay, added))
    on_time = on_time.filter(it => it.town.level != town.level) + [added.place]
  }

  for (_, added) in arrivals.sorted_by(it => it.0) { late = with_new_place(late, added) }
  expect late == on_time
}

test "a move that waited gives way to one that another tab made in the same millisecond" {
  waiting = NewPlace { place: place("city-7", 50), seen: [] }
  expect opened(with_new_place([place("city-9", 50)], waiting))
    == "city-9 hamlet-1 village-1 borough-1 city-9"
  expect opened(with_new_place([place("hamlet-2", 50)], waiting))
    == "hamlet-2 hamlet-2 village-1 borough-1 city-7"
}
