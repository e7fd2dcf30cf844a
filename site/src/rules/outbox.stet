// What one tab has played, on its way to the save. Each town goes by itself if it has to.
//
// A browser has no lock on the save, so a tab may overwrite what another has just stored. A tab
// therefore leaves a receipt with its changes, and holds on to them for a while. They wait again if
// the receipt goes missing.
import json
import ./draft { Draft, with_drafts }
import ./game { Game }
import ./level { TownId }
import ./places { NewPlace, Place }
import ./progress { Progress, Receipt }

const held_ms = 60_000

// A receipt has to outlast the changes that it's for, or they'd be saved twice.
const receipt_ms = 2 * held_ms

// The first and the latest time that a change was stored.
data Sent { first_ms: Int, last_ms: Int }

// A tab has a sender for each town. `new_place` is none if there were only hints.
data Change { sender: Int, draft: Draft, new_place: NewPlace?, sent: Sent? = none }

fn has_receipt(saved: Progress, sender: Int, since_ms: Int) -> Bool {
  (saved.receipts else []).any(it => it.sender == sender and it.sent_ms >= since_ms)
}

// A receipt covers all that its sender had sent by then.
fn Change.is_in(self, saved: Progress) -> Bool {
  @sent is some(sent) and has_receipt(saved, @sender, sent.first_ms)
}

fn Change.is_settled(self, saved: Progress, now_ms: Int) -> Bool {
  @is_in(saved) and @sent is some(sent) and sent.last_ms < now_ms - held_ms
}

// A change that has been sent may yet turn up in the save, so only one that hasn't can be replaced.
// A town has at most one of those.
fn Change.is_unsent_in(self, town: TownId) -> Bool { @draft.town == town and @sent is none }

fn Change.sent_at(self, last_ms: Int) -> Change {
  Change { ..self, sent: Sent { first_ms: @sent?.first_ms else last_ms, last_ms } }
}

// The changes are in the order of their moves.
pub type Outbox { changes: List<Change>, next_sender: Int, sent_ms: Int }
  claim every change in @changes {
    if change.sent is some(sent) { sent.first_ms <= @sent_ms }
  }

// No two tabs' senders should be near each other.
pub fn Outbox.new(first_sender: Int) -> Outbox {
  Outbox { changes: [], next_sender: first_sender, sent_ms: 0 }
}

fn with_changes(saved: Progress, changes: [Change]) -> Progress {
  with_drafts(saved, changes.map(it => it.draft))
    .with_new_places(changes.filter_map(it => it.new_place))
}

fn Outbox.waiting(self, saved: Progress) -> List<Change> {
  @changes.filter(it => not it.is_in(saved))
}

// The player's progress, as this tab knows it.
pub fn Outbox.over(self, saved: Progress) -> Progress { with_changes(saved, @waiting(saved)) }

pub fn Outbox.waiting_towns(self, saved: Progress) -> List<TownId> {
  var towns = List<TownId>()
  for change in @waiting(saved) {
    if not towns.has(change.draft.town) { towns.push(change.draft.town) }
  }

  towns
}

// The save without its other towns, which may be thousands.
fn with_only(saved: Progress, town: TownId) -> Progress {
  Progress {
    saved_places: saved.places(),
    towns: saved.towns.filter(it => it.town == town),
    receipts: saved.receipts,
  }
}

// A move also makes the town its size's place.
pub fn Outbox.add_move(edit self, town: TownId, game: Game, saved: Progress, now_ms: Int) {
  known = with_only(saved, town)
  draft = @next_draft(town, game, known)
  new_place = @next_place(town, known, now_ms)
  sender = @sender_for(town)
  @changes.retain(it => not it.is_unsent_in(town))
  @changes.push(Change { sender, draft, new_place })
}

pub fn Outbox.add_hint(edit self, town: TownId, game: Game, saved: Progress) {
  @put_draft(@next_draft(town, game, with_only(saved, town), is_hint: true))
}

// Brings the open town up to date with other tabs' moves. It adds no town that's only looked at.
pub fn Outbox.refresh(edit self, town: TownId, game: Game, saved: Progress) {
  // Two tabs' moves can make a win between them, which neither has saved.
  is_new_win = game.is_won() and not @over(with_only(saved, town)).has_won(town)

  // What was overwritten goes again as it is, or tabs would keep giving each other more to lose.
  if is_new_win or @changes.any(it => it.is_unsent_in(town)) {
    @put_draft(@next_draft(town, game, with_only(saved, town)))
  }
}

// The draft takes over from the town's unsent one, and comes on top of any that were overwritten.
fn Outbox.next_draft(
  self,
  town: TownId,
  game: Game,
  saved: Progress,
  is_hint: Bool = false,
) -> Draft {
  overwritten = @waiting(saved).filter(it => it.draft.town == town and it.sent is not none)
  earlier = copy @changes.first_where(it => it.is_unsent_in(town))?.draft
  Draft(town, game, with_changes(saved, overwritten), waiting: earlier, is_hint: is_hint)
}

// An unsent move keeps its new place, and its position among the changes.
fn Outbox.put_draft(edit self, take draft: Draft) {
  if @changes.find_where(it => it.is_unsent_in(draft.town)) is some(index) {
    @changes[index].draft = draft
  } else {
    sender = @sender_for(draft.town)
    @changes.push(Change { sender, draft, new_place: none })
  }
}

fn Outbox.sender_for(edit self, town: TownId) -> Int {
  if @changes.first_where(it => it.draft.town == town) is some(change) { return change.sender }
  @next_sender += 1
  @next_sender - 1
}

// A move may be saved ahead of this tab's earlier ones, so it's dated after them whatever the clock
// says.
fn Outbox.next_place(self, town: TownId, saved: Progress, now_ms: Int) -> NewPlace {
  latest = @waiting(saved).filter_map(it => it.new_place?.place.moved_at_ms).max()
  moved_at_ms = max(now_ms, latest.map(it => it + 1) else now_ms)
  NewPlace { place: Place { town, moved_at_ms }, seen: @over(saved).places() }
}

// A save to store, and the outbox as it will be once that has worked.
pub data Sending { save: Progress, outbox: Outbox }

// Without receipts, the towns' changes take a little less room, and are forgotten at once.
pub type Signing = with_receipts | without_receipts

pub fn Outbox.send(
  self,
  towns: [TownId],
  saved: Progress,
  now_ms: Int,
  signing: Signing,
) -> Sending {
  // Whatever is waiting, sending some towns costs no other its plan, its win or its count.
  claim every town: TownId {
    towns.has(town)
      or (result.save.ranges_of(town) == saved.ranges_of(town)
        and result.save.has_won(town) == saved.has_won(town)
        and result.save.aid_of(town) == saved.aid_of(town))
  }

  // The other towns go on waiting.
  claim every change in @waiting(saved) {
    towns.has(change.draft.town) or result.outbox.changes.has(change)
  }

  // No saved win is lost, and each of these towns' wins arrives.
  claim every town: TownId {
    if saved.has_won(town) { result.save.has_won(town) }
  }

  claim every change in @waiting(saved) {
    if towns.has(change.draft.town) and change.draft.was_won {
      result.save.has_won(change.draft.town)
    }
  }

  // What's sent is held on to, and counts as saved for as long as the new save stands.
  claim every change in @waiting(saved) {
    if signing == :with_receipts and towns.has(change.draft.town) {
      result.outbox.changes.any(it => it.draft == change.draft and it.is_in(result.save))
    }
  }

  // No other tab loses a receipt that it still needs.
  claim every receipt in saved.receipts else [] {
    if receipt.sent_ms >= now_ms - held_ms and not @changes.any(it => it.sender == receipt.sender) {
      has_receipt(result.save, receipt.sender, receipt.sent_ms)
    }
  }

  sent_ms = max(now_ms, @sent_ms + 1)
  going = @waiting(saved).filter(it => towns.has(it.draft.town))
  var receipts = saved.receipts.map(all => all.filter(it => it.sent_ms >= now_ms - receipt_ms))
  var changes = @changes.filter(it => not it.is_settled(saved, now_ms))
  if signing == :with_receipts {
    receipts = signed(receipts else [], going, sent_ms)
    changes = changes.map(it => {
      if towns.has(it.draft.town) and not it.is_in(saved) { it.sent_at(sent_ms) } else { it }
    })
  } else {
    changes.retain(it => not towns.has(it.draft.town))
  }

  Sending {
    save: Progress { ..with_changes(saved, going), receipts },
    outbox: Outbox { changes, next_sender: @next_sender, sent_ms },
  }
}

fn signed(receipts: [Receipt], changes: [Change], sent_ms: Int) -> List<Receipt> {
  claim every change in changes { result.has(Receipt { sender: change.sender, sent_ms }) }
  claim every receipt in receipts {
    changes.any(it => it.sender == receipt.sender) or result.has(receipt)
  }

  var all = receipts.filter(receipt => not changes.any(it => it.sender == receipt.sender))
  for change in changes {
    receipt = Receipt { sender: change.sender, sent_ms }
    if not all.has(receipt) { all.push(receipt) }
  }

  all
}

// The waiting town that would add least to the save. If that doesn't fit, none does.
pub fn Outbox.smallest_town(self, saved: Progress, now_ms: Int, signing: Signing) -> TownId? {
  @waiting_towns(saved).min_by(town => {
    before = with_only(saved, town)
    json.encode(@send([town], before, now_ms, signing).save).size - json.encode(before).size
  })
}

// Call this when the save has been changed from outside.
pub fn Outbox.follow(edit self, before: Progress, after: Progress, now_ms: Int) {
  // A tab holds on to what was waiting, and to what it has lately sent if a tab made the new save.
  claim every change in old @changes {
    is_recent = change.sent is some(sent) and sent.last_ms >= now_ms - held_ms
    if not change.is_in(before) or (is_recent and after.receipts is not none) {
      @changes.any(
        it => it.sender == change.sender
          and it.sent == change.sent
          and it.new_place == change.new_place
          and it.draft == (Draft { ..change.draft, aid: it.draft.aid })
      )
    }
  }

  // A save that has no list of receipts was cleared or damaged, and wasn't overwritten by a tab.
  if after.receipts is none {
    @changes.retain(it => not it.is_in(before))
    return
  }

  @changes.retain(it => not it.is_settled(before, now_ms))

  // A recent receipt has gone, so some tab's changes were overwritten, perhaps with hints in them.
  if (before.receipts else []).any(
    it => it.sent_ms >= now_ms - held_ms and not has_receipt(after, it.sender, it.sent_ms)
  ) {
    for edit change in @changes { change.draft.forget_others_hints() }
  }
}
