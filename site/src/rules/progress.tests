import ./helpers { fresh_game, hamlet, plot, town_named, won_game }
import ./plan { exactly }

table Scrap   | text: Str {
  number      | "7"
  word        | "null"
  quote       | `"`
  comma       | ","
  open_brace  | `{`
  close_brace | `}`
  open_list   | "["
  close_list  | "]"
  accent      | "é"
}

// Some of a town's text is replaced by scraps.
data Damage { visit: Visit, from: Size, length: Size, scraps: List<Scrap> }

fn Damage.text(self) -> Text {
  intact = json.encode(@visit)
  from = @from % intact.size
  intact[..from] + @scraps.map(it => it.text).join("") + intact[min(from + @length, intact.size)..]
}

test "whatever happens to one town's text, the others are read as they were" (
  before: List<Visit>,
  damage: Damage,
  after: List<Visit>,
) {
  towns = before.map(it => json.encode(it)) + [damage.text()] + after.map(it => json.encode(it))
  found = read_save(`{"visits":[` + towns.join(",") + "]}").progress?.visits else []
  expect found.size - before.size - after.size is 0 | 1
  expect found[..before.size] == before and found[found.size - after.size..] == after
}

test "a sound save is read whole, and isn't called damaged" (progress: Progress) {
  expect read_save(json.encode(progress)) == Reading { progress }
}

test "a save that's cut short, or laid out by hand, gives up its whole towns" (
  first: Visit,
  last: Visit,
) {
  text = json.encode(Progress { visits: [first, last] })
  for cut in [text[..text.size - 3], json.pretty(text).cut_last('"').0] {
    expect read_save(cut) == Reading { progress: Progress { visits: [first] }, is_damaged: true }
  }
}

test "text with no town in it is damaged, and gives nothing" {
  expect read_save(each("", "oops", "null", `{"visits": 7}`, `}{`))
    == Reading { progress: none, is_damaged: true }
}

const fresh: Game = fresh_game(hamlet(1))
const won: Game = won_game(hamlet(1))

fn save_with(game: Game, aid: Aid?) -> Progress {
  Progress {
    visits: [Visit { town: hamlet(1), ranges: game.ranges(), was_won: game.is_won(), aid }],
  }
}

test "a count is saved in this form" {
  (aid, text) = each((Aid.hints(3), `{"hints":3}`), (Aid.uncounted, `"uncounted"`))
  expect json.encode(Visit { town: hamlet(1), ranges: [], was_won: false, aid })
    == `{"town":{"level":"hamlet","number":1},"ranges":[],"was_won":false,"aid":` + text + "}"
}

test "a hint that waited is added to those that were saved meanwhile, unless the town was won" {
  draft = Draft(hamlet(1), fresh, save_with(fresh, :hints(2)), is_hint: true)
  expect save_with(fresh, :hints(4)).with_drafts([draft]).aid_of(hamlet(1)) == :hints(5)
  expect save_with(won, :hints(4)).with_drafts([draft]).aid_of(hamlet(1)) == :hints(4)
}

test "a count that's too large to add to is given up, whichever tab saved it" {
  full = save_with(fresh, :hints(1 << 56))
  draft = Draft(hamlet(1), fresh, each(full, Progress {}), is_hint: true)
  expect full.with_drafts([draft]).aid_of(hamlet(1)) == :uncounted
}

test "a win that waited isn't called unaided because the save was cleared to make room" {
  (aid, expected) = each<(Aid?, Aid)>((:hints(2), :hints(2)), (none, :uncounted))
  draft = Draft(hamlet(1), fresh, save_with(won, aid))
  expect (Progress {}).with_drafts([draft]).aid_of(hamlet(1)) == expected
}

test "a move by an older version of the page leaves a waiting town with no count" {
  var theirs = fresh
  theirs.set(plot("A1"), exactly(4))
  draft = Draft(hamlet(1), fresh, Progress {})
  expect save_with(theirs, none).with_drafts([draft]).aid_of(hamlet(1)) == :uncounted
}

fn visit(slug: Str) -> Visit { Visit { town: town_named(slug), ranges: [], was_won: false } }

test "an older save's places are the towns that it opened last, even after a hint elsewhere" (
  visits: List<Visit>,
  asked_in: TownId,
) {
  older = Progress { visits }
  draft = Draft(asked_in, fresh, older, is_hint: true)
  for save in [older, older.with_drafts([draft])] {
    expect save.latest() == (visits.last()?.town else hamlet(1))
    for level in Level.all {
      expect save.latest_at(level).number
        == (visits.last_where(it => it.town.level == level)?.town.number else 1)
    }
  }
}

test "a damaged town costs no place, and damaged places cost no town" {
  visits = [visit("city-7"), visit("city-8"), visit("village-2")]
  saved_places = [Place { town: visits[0].town, moved_at_ms: 50 }]
  text = json.encode(Progress { saved_places, visits })
  expect read_save(text.replace(`"village"`, "7")).progress
    == Progress { saved_places, visits: visits[..2] }
  expect read_save(text.replace("50", "oops")).progress == Progress { visits }
}
