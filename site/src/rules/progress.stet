// The save, in the form that the browser stores it.
import json { Json }
import ./aid { Aid }
import ./level { Level, TownId }
import ./places { NewPlace, Place, with_new_place }
import ./plan { Range }

// A town that has been moved in or has had a hint. An older save also has those that were only
// looked at, and has no `aid`.
pub data SavedTown { town: TownId, ranges: List<Range>, was_won: Bool, aid: Aid? = none }
pub SavedTown is Json

// Says that a sender's changes are in the save, up to those that it sent at this time. outbox.stet
// says what that's for.
pub data Receipt { sender: Int, sent_ms: Int }

// It's stored as a pair, which takes less room.
pub Receipt is StandIn {
  As = (Int, Int)

  fn stand_in(self) -> (Int, Int) { (@sender, @sent_ms) }

  fn from_stand_in(take pair: (Int, Int)) -> Receipt? {
    Receipt { sender: pair.0, sent_ms: pair.1 }
  }
}

// No town is listed twice, and the one that was saved last comes last. `saved_places` and
// `receipts` are none in an older save.
pub data Progress {
  saved_places: List<Place>? = none,
  towns: List<SavedTown> = [],
  receipts: List<Receipt>? = none,
}

pub Progress is Json {
  saved_places as "places"
  towns as "visits"
}

// A town that has been won stays so, even if it's played again.
pub fn Progress.record(edit self, town: TownId, ranges: [Range], is_won: Bool, aid: Aid? = none) {
  // Saving one town never loses another.
  claim every saved in old @towns { saved.town == town or @towns.has(saved) }

  // The plan that was saved comes back, and every other town's is as it was.
  claim @ranges_of(town) == ranges
  claim every other: TownId {
    other == town or @ranges_of(other) == (old self).ranges_of(other)
  }

  // The town's win is counted once.
  claim @towns.count(it => it.town == town) == 1
  claim every other: TownId {
    @has_won(other) == ((old self).has_won(other) or (other == town and is_won))
  }

  // The first win fixes a town's record.
  claim every other: TownId {
    @aid_of(other)
      == if other == town and not (old self).has_won(town) { aid } else { (old self).aid_of(other) }
  }

  was_won = is_won or @has_won(town)
  kept_aid = if @has_won(town) { @aid_of(town) } else { aid }
  @towns.retain(it => it.town != town)
  @towns.push(SavedTown { town, ranges, was_won, aid: kept_aid })
}

pub fn Progress.has_won(self, town: TownId) -> Bool {
  @towns.any(it => it.town == town and it.was_won)
}

pub fn Progress.ranges_of(self, town: TownId) -> List<Range> {
  saved = @towns.first_where(it => it.town == town) else return []
  saved.ranges
}

pub fn Progress.aid_of(self, town: TownId) -> Aid? {
  (try @towns.first_where(it => it.town == town)).aid
}

// An older save's places are the towns that it opened last.
pub fn Progress.places(self) -> List<Place> {
  if @saved_places is some(known) { return known }
  var found = List<Place>()
  for saved in @towns {
    found.retain(it => it.town.level != saved.town.level)
    found.push(Place { town: saved.town, moved_at_ms: 0 })
  }

  found
}

pub fn Progress.latest(self) -> TownId { places.latest(@places()) }

pub fn Progress.latest_at(self, level: Level) -> TownId { places.latest_at(@places(), level) }

pub fn Progress.with_new_places(take self, new_places: [NewPlace]) -> Progress {
  // Without a move no place changes, and a move changes only its own size's.
  claim if new_places.is_empty() { result.places() == (old self).places() }
  claim if new_places.size == 1 {
    result.places() == with_new_place((old self).places(), new_places[0])
  }

  claim every level: Level {
    new_places.any(it => it.place.town.level == level)
      or result.latest_at(level) == (old self).latest_at(level)
  }

  claim identical(result.towns, old @towns)

  var moved = @places()
  for it in new_places { moved = with_new_place(moved, it) }
  Progress { ..self, saved_places: moved }
}

pub fn Progress.wins_at(self, level: Level) -> Size {
  @towns.count(it => it.town.level == level and it.was_won)
}

pub fn Progress.unaided_wins_at(self, level: Level) -> Size {
  @towns.count(it => it.town.level == level and it.was_won and it.aid == :hints(0))
}
