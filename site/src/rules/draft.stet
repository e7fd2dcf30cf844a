// A town's plan and hints on their way to the save, and how they're merged with what other tabs
// have saved meanwhile. The outbox makes the drafts, and decides when they go.
import ./aid { Aid, is_no_less, merged_count }
import ./game { Game }
import ./grid { plots }
import ./level { TownId }
import ./plan { Range }
import ./progress { Progress }
import ./puzzle { Puzzle }

// A plan that's waiting to be saved. `base` is the plan that it was meant to replace, so a saved
// range that differs from that is a move that another tab has made since.
// `aid` is the town's count as this tab knows it, and `new_hints` is the part that isn't yet saved.
pub data Draft {
  town: TownId,
  base: List<Range>,
  ranges: List<Range>,
  was_won: Bool,
  aid: Aid,
  new_hints: Size,
}

// `waiting` is the town's earlier draft, which this one replaces.
pub fn Draft.new(
  town: TownId,
  game: Game,
  saved: Progress,
  waiting: Draft? = none,
  is_hint: Bool = false,
) -> Draft {
  // If no other tab has moved, the whole plan is saved.
  claim result.town == town and result.merged_with(saved.ranges_of(town)) == game.ranges()

  // Until the first win, a press of Hint adds one to the count, and nothing else changes it.
  spec so_far = waiting?.aid_with(saved) else aid_so_far(saved, town, game.puzzle)
  spec is_counted = is_hint and not saved.has_won(town) and waiting?.was_won != true
  claim if waiting is none or waiting?.town == town {
    result.aid_with(saved) == so_far.plus(if is_counted { 1 } else { 0 })
  }

  // However many drafts follow a hint, none of them forgets it.
  claim if is_counted or (waiting is some(earlier) and earlier.aid != :hints(0)) {
    result.aid != :hints(0)
  }

  was_won = saved.has_won(town) or (waiting?.was_won else false)
  added = if is_hint and not was_won { 1 } else { 0 }
  known = saved.ranges_of(town)
  fresh = Game(game.puzzle).ranges()
  Draft {
    town,
    base: List.filled_by(fresh.size, index => known.get(index) else fresh[index]),
    ranges: game.ranges(),
    was_won: was_won or game.is_won(),
    aid: (waiting?.aid_with(saved) else aid_so_far(saved, town, game.puzzle)).plus(added),
    new_hints: (waiting?.new_hints else 0) + added,
  }
}

// A town that an older save has only opened is counted from now on.
fn aid_so_far(saved: Progress, town: TownId, puzzle: Puzzle) -> Aid {
  if saved.aid_of(town) is some(aid) { return aid }
  is_untouched = Game.resumed(puzzle, saved.ranges_of(town)).ranges() == Game(puzzle).ranges()
  if is_untouched and not saved.has_won(town) { :hints(0) } else { :uncounted }
}

fn Draft.aid_with(self, saved: Progress) -> Aid {
  // The hints that waited are added to those that other tabs have saved.
  claim if @aid is :hints(ours) and saved.aid_of(@town) is some(:hints(theirs)) {
    theirs + @new_hints > 1 << 56
      or (result is :hints(count) and count >= theirs + @new_hints and count >= ours)
  }

  match (saved.aid_of(@town), @aid) {
    (some(:hints(theirs)), :hints(ours)) => merged_count(theirs, ours, @new_hints)
    (none, _) if not @is_overtaken(saved.ranges_of(@town)) => @aid
    // This includes a move that an older version of the page has saved since.
    else => :uncounted
  }
}

// Leaves only this draft's own hints in its count. Hints that were overwritten are sent again by
// the tab that asked for them, so they'd be counted twice if this one put them back too. A
// win keeps the count that it was made with, since no hint is added after it.
pub fn Draft.forget_others_hints(edit self) {
  if @aid is :hints(_) and not @was_won { @aid = :hints(@new_hints) }
}

fn Draft.is_overtaken(self, saved: [Range]) -> Bool {
  shared = min(saved.size, @base.size)
  saved[..shared] != @base[..shared]
}

fn Draft.merged_with(self, saved: [Range]) -> List<Range> {
  // A move that another tab has saved since is never undone, and the rest of the draft is kept.
  claim result.size == @ranges.size
  claim every index, range in result {
    is_theirs = index < saved.size and saved.get(index) != @base.get(index)
    range == if is_theirs { saved[index] } else { @ranges[index] }
  }

  List.filled_by(@ranges.size, index => match saved.get(index) {
    some(theirs) if theirs != @base.get(index) => theirs
    else => @ranges[index]
  })
}

pub fn with_drafts(saved: Progress, drafts: [Draft]) -> Progress {
  // Saving a plan or a hint changes no place, and adds no town that has neither to save.
  claim result.places() == saved.places()
  claim every entry in result.towns {
    saved.towns.has(entry) or drafts.any(it => it.town == entry.town)
  }

  // However long the drafts have waited, they cost no other town its plan.
  claim every town: TownId {
    drafts.any(it => it.town == town) or result.ranges_of(town) == saved.ranges_of(town)
  }

  // No win is lost, or made up.
  claim every town: TownId {
    result.has_won(town)
      == (saved.has_won(town) or drafts.any(it => it.town == town and it.was_won))
  }

  // Each draft's moves arrive, whatever others have waited with it.
  claim every draft in drafts {
    if drafts.count(it => it.town == draft.town) == 1 {
      result.ranges_of(draft.town) == draft.merged_with(saved.ranges_of(draft.town))
    }
  }

  // A first win fixes the record, and a town with no draft keeps its count.
  claim every town: TownId {
    if saved.has_won(town) or not drafts.any(it => it.town == town) {
      result.aid_of(town) == saved.aid_of(town)
    }
  }

  // No count is lowered, and a town that has lost its count never gets one back.
  claim every town: TownId {
    if saved.aid_of(town) is some(before) {
      result.aid_of(town) is some(after) and is_no_less(after, before)
    }
  }

  // A hint that had to wait still keeps its town from being called unaided.
  claim every draft in drafts {
    if drafts.count(it => it.town == draft.town) == 1 and not saved.has_won(draft.town) {
      result.aid_of(draft.town) == draft.aid_with(saved)
        and (draft.aid == :hints(0) or result.aid_of(draft.town) != :hints(0))
    }
  }

  // An older save's places are written down first, since they go by the order of its towns.
  var merged = Progress { ..saved, saved_places: saved.places() }
  for index, draft in drafts {
    invariant every town: TownId {
      drafts[..index].any(it => it.town == town)
        or (merged.aid_of(town) == saved.aid_of(town)
          and merged.ranges_of(town) == saved.ranges_of(town)
          and merged.has_won(town) == saved.has_won(town))
    }

    invariant every done in drafts[..index] {
      if drafts.count(it => it.town == done.town) == 1 and not saved.has_won(done.town) {
        merged.aid_of(done.town) == done.aid_with(saved)
      }
    }

    ranges = draft.merged_with(merged.ranges_of(draft.town))
    merged.record(draft.town, ranges, draft.was_won, aid: draft.aid_with(merged))
  }

  merged
}

// Saving a game and taking it up again gives every plot the range that it had, whatever else has
// been saved. This is a plain function since a claim can't call one that edits.
pub fn survives_saving(progress: Progress, town: TownId, game: Game) -> Bool {
  claim result

  saved = with_drafts(progress, [Draft(town, game, progress)])
  resumed = Game.resumed(game.puzzle, saved.ranges_of(town))
  plots(game.side()).all(plot => resumed.plan.at(plot) == game.plan.at(plot))
}
