// Where the player is in each size of town, which only a move changes.
import json { Json }
import ./level { Level, TownId }

// The time only matters to a move that has waited for room, since a clock can be wrong.
pub data Place { town: TownId, moved_at_ms: Int }
Place is Json

// In a list of places, the one that was moved in last comes last.
pub fn latest(places: [Place]) -> TownId { places.last()?.town else latest_at(places, :hamlet) }

pub fn latest_at(places: [Place], level: Level) -> TownId {
  claim result.level == level

  places.last_where(it => it.town.level == level)?.town else TownId { level, number: 1 }
}

// A move that's on its way to the save. `seen` is the places as they were when it was made.
pub data Move { place: Place, seen: List<Place> }

// Whether another tab has made this place since the move.
fn Move.is_before(self, other: Place) -> Bool {
  not @seen.has(other) and other.moved_at_ms >= @place.moved_at_ms
}

pub fn with_move(places: [Place], move: Move) -> List<Place> {
  level = move.place.town.level
  split = places.find_where(it => move.is_before(it)) else places.size
  (earlier, later) = (places[..split], places[split..])
  if later.any(it => it.town.level == level) { return places }
  earlier.filter(it => it.town.level != level) + [move.place] + later
}
