import ./helpers { fresh_game, hamlet, plot, won_game }
import ./level { Level }
import ./plan { exactly }
import ./progress { SavedTown }

const fresh: Game = fresh_game(hamlet(1))
const won: Game = won_game(hamlet(1))

fn save_with(game: Game, aid: Aid?) -> Progress {
  Progress {
    towns: [SavedTown { town: hamlet(1), ranges: game.ranges(), was_won: game.is_won(), aid }],
  }
}

test "a hint that waited is added to those that were saved meanwhile, unless the town was won" {
  draft = Draft(hamlet(1), fresh, save_with(fresh, :hints(2)), is_hint: true)
  expect with_drafts(save_with(fresh, :hints(4)), [draft]).aid_of(hamlet(1)) == :hints(5)
  expect with_drafts(save_with(won, :hints(4)), [draft]).aid_of(hamlet(1)) == :hints(4)
}

test "a count that's too large to add to is given up, whichever tab saved it" {
  full = save_with(fresh, :hints(1 << 56))
  draft = Draft(hamlet(1), fresh, each(full, Progress {}), is_hint: true)
  expect with_drafts(full, [draft]).aid_of(hamlet(1)) == :uncounted
}

test "a win that waited isn't called unaided because the save was cleared to make room" {
  (aid, expected) = each<(Aid?, Aid)>((:hints(2), :hints(2)), (none, :uncounted))
  draft = Draft(hamlet(1), fresh, save_with(won, aid))
  expect with_drafts(Progress {}, [draft]).aid_of(hamlet(1)) == expected
}

test "a move by an older version of the page leaves a waiting town with no count" {
  var theirs = fresh
  theirs.set(plot("A1"), exactly(4))
  draft = Draft(hamlet(1), fresh, Progress {})
  expect with_drafts(save_with(theirs, none), [draft]).aid_of(hamlet(1)) == :uncounted
}

test "an older save's places are the towns that it opened last, even after a hint elsewhere" (
  towns: List<SavedTown>,
  asked_in: TownId,
) {
  older = Progress { towns }
  draft = Draft(asked_in, fresh, older, is_hint: true)
  for save in [older, with_drafts(older, [draft])] {
    expect save.latest() == (towns.last()?.town else hamlet(1))
    for level in Level.all {
      expect save.latest_at(level).number
        == (towns.last_where(it => it.town.level == level)?.town.number else 1)
    }
  }
}
