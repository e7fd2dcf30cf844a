// What the browser remembers between visits.
import json { Json }
import ./level { Level, TownId }
import ./plan { Range }

pub data Visit { town: TownId, ranges: List<Range>, was_won: Bool }

// Each town has one visit at most, and the latest comes last.
pub data Progress { visits: List<Visit> = [] }
pub Progress is Json

// A town that has been won stays so, even if it's played again.
pub fn Progress.record(edit self, town: TownId, ranges: [Range], is_won: Bool) {
  // Saving one town never loses another.
  claim every visit in old @visits { visit.town == town or @visits.has(visit) }

  was_won = is_won or @visits.any(it => it.town == town and it.was_won)
  @visits.retain(it => it.town != town)
  @visits.push(Visit { town, ranges, was_won })
}

pub fn Progress.ranges_of(self, town: TownId) -> List<Range> {
  visit = @visits.first_where(it => it.town == town) else return []
  visit.ranges
}

pub fn Progress.latest(self) -> TownId { @visits.last()?.town else @latest_at(:hamlet) }

pub fn Progress.latest_at(self, level: Level) -> TownId {
  @visits.last_where(it => it.town.level == level)?.town else TownId { level, number: 1 }
}

pub fn Progress.wins_at(self, level: Level) -> Size {
  @visits.count(it => it.town.level == level and it.was_won)
}
