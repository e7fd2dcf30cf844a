// Tabs at play, each of which reads a copy of the save that lags as much as it likes.
import random
import ./helpers { fresh_game, hamlet, plot }
import ./plan { exactly }

// The towns share this puzzle, in which the top row's first two plots and A2 are free.
const fresh: Game = fresh_game(hamlet(1))
const own_plots: List<Text> = ["A1", "B1", "A2"]

// `heard` is the position of the write that this tab last saw.
data Tab { outbox: Outbox, heard: Size = 0 }

// The last write is the one that's stored.
data Browser {
  tabs: List<Tab>,
  writes: List<Progress> = [Progress {}],
  room: Int = 0,
  now_ms: Int = 0,
}

fn Browser.seen_by(self, tab: Size) -> Progress { @writes[@tabs[tab].heard] }

fn Browser.game(self, tab: Size, town: TownId) -> Game {
  Game.resumed(fresh.puzzle, @tabs[tab].outbox.over(@seen_by(tab)).ranges_of(town))
}

fn Browser.save(edit self, tab: Size) {
  while @tabs[tab].outbox.smallest_town(@seen_by(tab), @now_ms, :with_receipts) is some(town) {
    sending = @tabs[tab].outbox.send([town], @seen_by(tab), @now_ms, :with_receipts)
    if json.encode(sending.save).size > @room { return }
    @tabs[tab] = Tab { outbox: sending.outbox, heard: @writes.size }
    @writes.push(sending.save)
  }
}

fn Browser.hear(edit self, tab: Size, count: Size) {
  before = @seen_by(tab)
  @tabs[tab].heard = min(@tabs[tab].heard + count, @writes.size - 1)
  after = @seen_by(tab)
  if after != before { @tabs[tab].outbox.follow(before, after, @now_ms) }
  open = @game(tab, hamlet(tab + 1))
  @tabs[tab].outbox.refresh(hamlet(tab + 1), open, after)
  @save(tab)
}

fn Browser.settle(edit self, edit rng: random.Rng) {
  limit = @writes.size + 10 * @tabs.size * @tabs.size
  while @tabs.any(it => it.heard < @writes.size - 1) {
    @hear(rng.below(@tabs.size), 1 + rng.below(3))
    expect @writes.size < limit
  }
}

test "however tabs overwrite each other as the room changes, each move and hint is saved once" (
  seed: u32,
) {
  var rng = random.new(seed)
  var browser = Browser { tabs: List.filled_by(3, it => Tab { outbox: Outbox(1000 * it) }) }
  var plans = List.filled(3, fresh), hints = [0, 0, 0], latest: TownId? = none
  for _ in 0..30 {
    (tab, index) = (rng.below(3), rng.below(3))
    (town, saved) = (hamlet(index + 1), browser.seen_by(tab))
    var game = browser.game(tab, town)
    browser.now_ms += 10
    match rng.below(10) {
      0..=2 => {
        range = exactly(1 + rng.below(5))
        game.set(plot(own_plots[tab]), range)
        plans[index].set(plot(own_plots[tab]), range)
        latest = town
        browser.tabs[tab].outbox.add_move(town, game, saved, browser.now_ms)
        browser.save(tab)
      }
      3..=5 => {
        hints[index] += 1
        browser.tabs[tab].outbox.add_hint(town, game, saved)
        browser.save(tab)
      }
      6 | 7 => browser.hear(tab, 1 + rng.below(3))
      8 => browser.room = rng.below(1500)
      else => {
        browser.settle(edit rng)
        browser.now_ms += rng.below(3 * held_ms)
      }
    }
  }

  browser.room = 9999
  for tab in 0..3 { browser.save(tab) }
  browser.settle(edit rng)
  saved = browser.seen_by(0)
  for index, plan in plans {
    expect Game.resumed(fresh.puzzle, saved.ranges_of(hamlet(index + 1))).ranges() == plan.ranges()
    expect (saved.aid_of(hamlet(index + 1)) else :hints(0)) == :hints(hints[index])
  }

  expect saved.latest() == (latest else hamlet(1))
}

test "a crowd of tabs that all save at once soon has every town saved" {
  count = 24
  var browser = Browser {
    tabs: List.filled_by(count, it => Tab { outbox: Outbox(1000 * it) }),
    room: 99_999,
  }

  for tab in 0..count {
    browser.tabs[tab].outbox.add_hint(hamlet(tab + 1), fresh, Progress {})
    browser.save(tab)
  }

  var rng = random.new(each(0..3))
  browser.settle(edit rng)
  expect browser.seen_by(0).towns.count(it => it.aid == :hints(1)) == count
  expect browser.tabs.all(it => it.outbox.changes.size == 1)
}

fn after_a_hint(edit outbox: Outbox, town: TownId, saved: Progress, now_ms: Int) -> Progress {
  outbox.add_hint(town, fresh, saved)
  sending = outbox.send([town], saved, now_ms, :with_receipts)
  outbox = sending.outbox
  sending.save
}

test "neither receipts nor changes pile up" {
  var outbox = Outbox(1), saved = Progress {}
  for step in 0..100 {
    saved = after_a_hint(edit outbox, hamlet(1 + step / 2), saved, 10_000 * step)
  }

  expect saved.receipts?.size == 7 and outbox.changes.size == 7
}

test "what has been saved isn't sent again to a save that was cleared" {
  var outbox = Outbox(1)
  saved = after_a_hint(edit outbox, hamlet(1), Progress {}, 5)
  outbox.follow(saved, Progress {}, 6)
  expect outbox.waiting_towns(Progress {}).is_empty()
}
