// Where the player is in each size of town, which only a move changes.
import json { Json }
import ./level { Level, TownId }

// The time only matters to a move that has waited for room, since a clock can be wrong.
pub data Place { town: TownId, moved_at_ms: Int }
Place is Json

// In a list of places, the one that was moved in last comes last.
pub fn latest(places: [Place]) -> TownId { places.last()?.town else latest_at(places, :hamlet) }

pub fn latest_at(places: [Place], level: Level) -> TownId {
  claim result.level == level
  claim if places.any(it => it.town.level == level) {
    places.any(it => it.town == result)
  } else {
    result.number == 1
  }

  places.last_where(it => it.town.level == level)?.town else TownId { level, number: 1 }
}

// The place that a move has made, on its way to the save. `seen` is the places as they were then.
pub data NewPlace { place: Place, seen: List<Place> }

// Whether another tab has made the other place since this one.
fn NewPlace.is_before(self, other: Place) -> Bool {
  not @seen.has(other) and other.moved_at_ms >= @place.moved_at_ms
}

pub fn with_new_place(places: [Place], added: NewPlace) -> List<Place> {
  // Unless another tab has moved since, the page and the size's button now open this town.
  spec town = added.place.town
  claim if places.all(it => added.seen.has(it) or it.moved_at_ms < added.place.moved_at_ms) {
    latest(result) == town and latest_at(result, town.level) == town
  }

  // No other size loses its place.
  claim every other: Level {
    other == town.level or latest_at(result, other) == latest_at(places, other)
  }

  // However long a move has waited, it never takes the place from a later one.
  claim every it in places {
    if not added.seen.has(it) and it.moved_at_ms > added.place.moved_at_ms {
      latest(result) == latest(places)
        and latest_at(result, it.town.level) == latest_at(places, it.town.level)
    }
  }

  // Places never pile up.
  claim every size: Level {
    result.count(it => it.town.level == size) <= max(places.count(it => it.town.level == size), 1)
  }

  level = added.place.town.level
  split = places.find_where(it => added.is_before(it)) else places.size
  (earlier, later) = (places[..split], places[split..])
  if later.any(it => it.town.level == level) { return places }
  earlier.filter(it => it.town.level != level) + [added.place] + later
}
