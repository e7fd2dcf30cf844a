// What the browser remembers between visits.
import json { Json }
import ./game { Game }
import ./grid { plots }
import ./level { Level, TownId }
import ./plan { Range }

pub data Visit { town: TownId, ranges: List<Range>, was_won: Bool }

// Each town has one visit at most, and the latest comes last.
pub data Progress { visits: List<Visit> = [] }
pub Progress is Json

// A town that has been won stays so, even if it's played again.
pub fn Progress.record(edit self, town: TownId, ranges: [Range], is_won: Bool) {
  // Saving one town never loses another.
  claim every visit in old @visits { visit.town == town or @visits.has(visit) }

  // The plan that was saved comes back, and every other town's is as it was.
  claim @ranges_of(town) == ranges
  claim every other: TownId {
    other == town or @ranges_of(other) == (old self).ranges_of(other)
  }

  // The page opens at this town next time, and counts its win once.
  claim @latest() == town and @latest_at(town.level) == town
  claim @visits.count(it => it.town == town) == 1
  claim every other: TownId {
    @has_won(other) == ((old self).has_won(other) or (other == town and is_won))
  }

  was_won = is_won or @has_won(town)
  @visits.retain(it => it.town != town)
  @visits.push(Visit { town, ranges, was_won })
}

fn Progress.has_won(self, town: TownId) -> Bool {
  @visits.any(it => it.town == town and it.was_won)
}

pub fn Progress.ranges_of(self, town: TownId) -> List<Range> {
  visit = @visits.first_where(it => it.town == town) else return []
  visit.ranges
}

pub fn Progress.latest(self) -> TownId { @visits.last()?.town else @latest_at(:hamlet) }

pub fn Progress.latest_at(self, level: Level) -> TownId {
  @visits.last_where(it => it.town.level == level)?.town else TownId { level, number: 1 }
}

pub fn Progress.wins_at(self, level: Level) -> Size {
  @visits.count(it => it.town.level == level and it.was_won)
}

// Saving a game and taking it up again gives every plot the range that it had, whatever else has
// been saved. This is a plain function since a claim can't call one that edits.
pub fn survives_saving(take progress: Progress, town: TownId, game: Game) -> Bool {
  claim result

  progress.record(town, game.ranges(), game.is_won())
  resumed = Game.resumed(game.puzzle, progress.ranges_of(town))
  plots(game.side()).all(plot => resumed.plan.at(plot) == game.plan.at(plot))
}
