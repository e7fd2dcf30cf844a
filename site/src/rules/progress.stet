// What the browser remembers between visits.
import json { Json }
import ./game { Game }
import ./grid { plots }
import ./level { Level, TownId }
import ./places { Move, Place, with_move }
import ./plan { Range }
import ./puzzle { Puzzle }

// The hints that a town has had, up to its first win. One that was begun before hints were counted
// stays uncounted.
pub type Aid = hints(Size) | uncounted

// Only a save that was edited by hand can have a count that's too large to add to.
fn Aid.plus(self, more: Size) -> Aid {
  if self is :hints(count) and Size.of(count + more) is some(sum) {
    :hints(sum)
  } else {
    :uncounted
  }
}

spec fn is_no_less(after: Aid, before: Aid) -> Bool {
  if after is :hints(count) { before is :hints(least) and count >= least }
}

// `aid` is none in an older save.
pub data Visit { town: TownId, ranges: List<Range>, was_won: Bool, aid: Aid? = none }
Visit is Json

// A sender, and the time up to which its changes are in the save. outbox.stet says what they're
// for.
pub type Receipt = (Int, Int)

// Each town has one visit at most, and the one that was saved last comes last. `saved_places` and
// `receipts` are none in an older save.
pub data Progress {
  saved_places: List<Place>? = none,
  visits: List<Visit> = [],
  receipts: List<Receipt>? = none,
}

pub Progress is Json { saved_places as "places" }

// What could be read of a save. `progress` is none if that's nothing.
pub data Reading { progress: Progress?, is_damaged: Bool = false }

pub fn read_save(text: Str) -> Reading {
  // A sound save is read whole, and any other is reported.
  claim result.is_damaged == (json.try_decode<Progress>(text) is none)
  claim result.is_damaged or result.progress == json.try_decode<Progress>(text)

  if json.try_decode<Progress>(text) is some(progress) { return Reading { progress } }
  (found, visits) = (records_within<Place>(text), records_within<Visit>(text))
  saved_places = if found.is_empty() { none } else { found }
  Reading {
    progress: if visits.is_empty() { none } else { Progress { saved_places, visits } },
    is_damaged: true,
  }
}

// A damaged save may not be JSON at all, so this tries what's between each pair of braces.
fn records_within<T: Json>(text: Str) -> List<T> {
  var records = List<T>(), starts = List<Size>()
  for index, byte in text.bytes {
    if byte == '{' { starts.push(index) }
    if byte == '}' and starts.pop() is some(start) {
      records.push(json.try_decode<T>(text[start..index + 1]) else continue)
    }
  }

  records
}

// A town that has been won stays so, even if it's played again.
pub fn Progress.record(edit self, town: TownId, ranges: [Range], is_won: Bool, aid: Aid? = none) {
  // Saving one town never loses another.
  claim every visit in old @visits { visit.town == town or @visits.has(visit) }

  // The plan that was saved comes back, and every other town's is as it was.
  claim @ranges_of(town) == ranges
  claim every other: TownId {
    other == town or @ranges_of(other) == (old self).ranges_of(other)
  }

  // The town's win is counted once.
  claim @visits.count(it => it.town == town) == 1
  claim every other: TownId {
    @has_won(other) == ((old self).has_won(other) or (other == town and is_won))
  }

  // The first win fixes a town's record.
  claim every other: TownId {
    @aid_of(other)
      == if other == town and not (old self).has_won(town) { aid } else { (old self).aid_of(other) }
  }

  was_won = is_won or @has_won(town)
  kept_aid = if @has_won(town) { @aid_of(town) } else { aid }
  @visits.retain(it => it.town != town)
  @visits.push(Visit { town, ranges, was_won, aid: kept_aid })
}

pub fn Progress.has_won(self, town: TownId) -> Bool {
  @visits.any(it => it.town == town and it.was_won)
}

pub fn Progress.ranges_of(self, town: TownId) -> List<Range> {
  visit = @visits.first_where(it => it.town == town) else return []
  visit.ranges
}

pub fn Progress.aid_of(self, town: TownId) -> Aid? {
  (try @visits.first_where(it => it.town == town)).aid
}

// A town that an older save has only opened is counted from now on.
fn Progress.aid_so_far(self, town: TownId, puzzle: Puzzle) -> Aid {
  if @aid_of(town) is some(aid) { return aid }
  is_untouched = Game.resumed(puzzle, @ranges_of(town)).ranges() == Game(puzzle).ranges()
  if is_untouched and not @has_won(town) { :hints(0) } else { :uncounted }
}

// An older save's places are the towns that it opened last.
pub fn Progress.places(self) -> List<Place> {
  if @saved_places is some(saved) { return saved }
  var found = List<Place>()
  for visit in @visits {
    found.retain(it => it.town.level != visit.town.level)
    found.push(Place { town: visit.town, moved_at_ms: 0 })
  }

  found
}

pub fn Progress.latest(self) -> TownId { places.latest(@places()) }

pub fn Progress.latest_at(self, level: Level) -> TownId { places.latest_at(@places(), level) }

pub fn Progress.with_moves(take self, moves: [Move]) -> Progress {
  // Without a move no place changes, and a move changes only its own size's.
  claim if moves.is_empty() { result.places() == (old self).places() }
  claim if moves.size == 1 { result.places() == with_move((old self).places(), moves[0]) }
  claim every level: Level {
    moves.any(it => it.place.town.level == level)
      or result.latest_at(level) == (old self).latest_at(level)
  }

  claim identical(result.visits, old @visits)

  var moved = @places()
  for move in moves { moved = with_move(moved, move) }
  Progress { ..self, saved_places: moved }
}

pub fn Progress.wins_at(self, level: Level) -> Size {
  @visits.count(it => it.town.level == level and it.was_won)
}

pub fn Progress.unaided_wins_at(self, level: Level) -> Size {
  @visits.count(it => it.town.level == level and it.was_won and it.aid == :hints(0))
}

// A plan that's waiting to be saved. `base` is the plan that it was meant to replace, so a saved
// range that differs from that is a move that another tab has made since.
// `aid` is the town's count as this tab knows it, and `new_hints` is the part that isn't yet saved.
pub data Draft {
  town: TownId,
  base: List<Range>,
  ranges: List<Range>,
  was_won: Bool,
  aid: Aid,
  new_hints: Size,
}

// `waiting` is the town's earlier draft, which this one replaces.
pub fn Draft.new(
  town: TownId,
  game: Game,
  saved: Progress,
  waiting: Draft? = none,
  is_hint: Bool = false,
) -> Draft {
  // If no other tab has moved, the whole plan is saved.
  claim result.town == town and result.merged_with(saved.ranges_of(town)) == game.ranges()

  // Until the first win, a press of Hint adds one to the count, and nothing else changes it.
  spec so_far = waiting?.aid_with(saved) else saved.aid_so_far(town, game.puzzle)
  spec is_counted = is_hint and not saved.has_won(town) and waiting?.was_won != true
  claim if waiting is none or waiting?.town == town {
    result.aid_with(saved) == so_far.plus(if is_counted { 1 } else { 0 })
  }

  // However many drafts follow a hint, none of them forgets it.
  claim if is_counted or (waiting is some(earlier) and earlier.aid != :hints(0)) {
    result.aid != :hints(0)
  }

  was_won = saved.has_won(town) or (waiting?.was_won else false)
  added = if is_hint and not was_won { 1 } else { 0 }
  known = saved.ranges_of(town)
  fresh = Game(game.puzzle).ranges()
  Draft {
    town,
    base: List.filled_by(fresh.size, index => known.get(index) else fresh[index]),
    ranges: game.ranges(),
    was_won: was_won or game.is_won(),
    aid: (waiting?.aid_with(saved) else saved.aid_so_far(town, game.puzzle)).plus(added),
    new_hints: (waiting?.new_hints else 0) + added,
  }
}

fn Draft.aid_with(self, saved: Progress) -> Aid {
  // The hints that waited are added to those that other tabs have saved.
  claim if @aid is :hints(ours) and saved.aid_of(@town) is some(:hints(theirs)) {
    theirs + @new_hints > 1 << 56
      or (result is :hints(count) and count >= theirs + @new_hints and count >= ours)
  }

  match (saved.aid_of(@town), @aid) {
    (some(:hints(theirs)), :hints(ours)) => Aid.hints(theirs).plus(max(@new_hints, ours - theirs))
    (none, _) if not @is_overtaken(saved.ranges_of(@town)) => @aid
    // This includes a move that an older version of the page has saved since.
    else => :uncounted
  }
}

// A win keeps the count that it was made with, since no hint is added after it.
pub fn Draft.forget_others_hints(edit self) {
  if @aid is :hints(_) and not @was_won { @aid = :hints(@new_hints) }
}

fn Draft.is_overtaken(self, saved: [Range]) -> Bool {
  shared = min(saved.size, @base.size)
  saved[..shared] != @base[..shared]
}

fn Draft.merged_with(self, saved: [Range]) -> List<Range> {
  // A move that another tab has saved since is never undone, and the rest of the draft is kept.
  claim result.size == @ranges.size
  claim every index, range in result {
    is_theirs = index < saved.size and saved.get(index) != @base.get(index)
    range == if is_theirs { saved[index] } else { @ranges[index] }
  }

  List.filled_by(@ranges.size, index => match saved.get(index) {
    some(theirs) if theirs != @base.get(index) => theirs
    else => @ranges[index]
  })
}

pub fn Progress.with_drafts(self, drafts: [Draft]) -> Progress {
  // Saving a plan or a hint changes no place, and adds no town that has neither to save.
  claim result.places() == @places()
  claim every visit in result.visits {
    @visits.has(visit) or drafts.any(it => it.town == visit.town)
  }

  // However long the drafts have waited, they cost no other town its plan.
  claim every town: TownId {
    drafts.any(it => it.town == town) or result.ranges_of(town) == @ranges_of(town)
  }

  // No win is lost, or made up.
  claim every town: TownId {
    result.has_won(town) == (@has_won(town) or drafts.any(it => it.town == town and it.was_won))
  }

  // Each draft's moves arrive, whatever others have waited with it.
  claim every draft in drafts {
    if drafts.count(it => it.town == draft.town) == 1 {
      result.ranges_of(draft.town) == draft.merged_with(@ranges_of(draft.town))
    }
  }

  // A first win fixes the record, and a town with no draft keeps its count.
  claim every town: TownId {
    if @has_won(town) or not drafts.any(it => it.town == town) {
      result.aid_of(town) == @aid_of(town)
    }
  }

  // No count is lowered, and a town that has lost its count never gets one back.
  claim every town: TownId {
    if @aid_of(town) is some(before) {
      result.aid_of(town) is some(after) and is_no_less(after, before)
    }
  }

  // A hint that had to wait still keeps its town from being called unaided.
  claim every draft in drafts {
    if drafts.count(it => it.town == draft.town) == 1 and not @has_won(draft.town) {
      result.aid_of(draft.town) == draft.aid_with(self)
        and (draft.aid == :hints(0) or result.aid_of(draft.town) != :hints(0))
    }
  }

  // An older save's places are written down first, since they go by the order of its towns.
  var merged = Progress { ..self, saved_places: @places() }
  for index, draft in drafts {
    invariant every town: TownId {
      drafts[..index].any(it => it.town == town)
        or (merged.aid_of(town) == @aid_of(town)
          and merged.ranges_of(town) == @ranges_of(town)
          and merged.has_won(town) == @has_won(town))
    }

    invariant every done in drafts[..index] {
      if drafts.count(it => it.town == done.town) == 1 and not @has_won(done.town) {
        merged.aid_of(done.town) == done.aid_with(self)
      }
    }

    ranges = draft.merged_with(merged.ranges_of(draft.town))
    merged.record(draft.town, ranges, draft.was_won, aid: draft.aid_with(merged))
  }

  merged
}

// Saving a game and taking it up again gives every plot the range that it had, whatever else has
// been saved. This is a plain function since a claim can't call one that edits.
pub fn survives_saving(progress: Progress, town: TownId, game: Game) -> Bool {
  claim result

  saved = progress.with_drafts([Draft(town, game, progress)])
  resumed = Game.resumed(game.puzzle, saved.ranges_of(town))
  plots(game.side()).all(plot => resumed.plan.at(plot) == game.plan.at(plot))
}
