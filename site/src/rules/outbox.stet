// What one tab has played, on its way to the save. Each town goes by itself if it has to.
import json
import ./game { Game }
import ./level { TownId }
import ./places { Move, Place }
import ./progress { Draft, Progress }

// `move` is none if the town has only had hints.
data Change { draft: Draft, move: Move? }

// The changes are in the order of their moves.
pub type Outbox { changes: List<Change> }

pub fn Outbox.new() -> Outbox { Outbox { changes: [] } }

fn with_changes(saved: Progress, changes: [Change]) -> Progress {
  saved.with_drafts(changes.map(it => it.draft)).with_moves(changes.filter_map(it => it.move))
}

// The player's progress, as this tab knows it.
pub fn Outbox.over(self, saved: Progress) -> Progress { with_changes(saved, @changes) }

pub fn Outbox.waiting_towns(self) -> List<TownId> { @changes.map(it => it.draft.town) }

// `moved_at_ms` is given for a move, which makes the town its size's place.
pub fn Outbox.add(
  edit self,
  town: TownId,
  game: Game,
  saved: Progress,
  is_hint: Bool = false,
  moved_at_ms: Int? = none,
) {
  position = @changes.find_where(it => it.draft.town == town)
  waiting = position.map(it => copy @changes[it])
  draft = Draft(town, game, saved, waiting: waiting?.draft, is_hint: is_hint)
  move = moved_at_ms.map(it => @next_move(town, saved, it))
  if position is some(index) {
    if move is none {
      @changes[index].draft = draft
      return
    }

    _ = @changes.remove(index)
  }

  @changes.push(Change { draft, move })
}

// A move may be saved ahead of this tab's earlier ones, so it's dated after them whatever the clock
// says.
fn Outbox.next_move(self, town: TownId, saved: Progress, now_ms: Int) -> Move {
  latest = @changes.filter_map(it => it.move?.place.moved_at_ms).max()
  moved_at_ms = max(now_ms, latest.map(it => it + 1) else now_ms)
  Move { place: Place { town, moved_at_ms }, seen: @over(saved).places() }
}

// Returns the save with these towns' changes, and the outbox as it will be once that's stored.
pub fn Outbox.sent(self, towns: [TownId], saved: Progress) -> (Progress, Outbox) {
  (
    with_changes(saved, @changes.filter(it => towns.has(it.draft.town))),
    Outbox { changes: @changes.filter(it => not towns.has(it.draft.town)) },
  )
}

// The waiting town that would add least to the save. If that doesn't fit, none does.
pub fn Outbox.smallest_town(self, saved: Progress) -> TownId? {
  @waiting_towns().min_by(town => {
    before = Progress {
      saved_places: saved.places(),
      visits: saved.visits.filter(it => it.town == town),
    }

    json.encode(@sent([town], before).0).size - json.encode(before).size
  })
}
