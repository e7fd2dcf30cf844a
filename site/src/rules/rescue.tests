import ./helpers { town_named }

table Scrap   | text: Str {
  number      | "7"
  word        | "null"
  quote       | `"`
  comma       | ","
  open_brace  | `{`
  close_brace | `}`
  open_list   | "["
  close_list  | "]"
  accent      | "é"
}

// Some of a town's text is replaced by scraps.
data Damage { town: SavedTown, from: Size, length: Size, scraps: List<Scrap> }

fn Damage.text(self) -> Text {
  intact = json.encode(@town)
  from = @from % intact.size
  intact[..from] + @scraps.map(it => it.text).join("") + intact[min(from + @length, intact.size)..]
}

test "whatever happens to one town's text, the others are read as they were" (
  before: List<SavedTown>,
  damage: Damage,
  after: List<SavedTown>,
) {
  texts = before.map(it => json.encode(it)) + [damage.text()] + after.map(it => json.encode(it))
  found = read_save(`{"visits":[` + texts.join(",") + "]}").progress?.towns else []
  expect found.size - before.size - after.size is 0 | 1
  expect found[..before.size] == before and found[found.size - after.size..] == after
}

test "a sound save is read whole, and isn't called damaged" (progress: Progress) {
  expect read_save(json.encode(progress)) == Reading { progress }
}

test "a save that's cut short, or laid out by hand, gives up its whole towns" (
  first: SavedTown,
  last: SavedTown,
) {
  text = json.encode(Progress { towns: [first, last] })
  for cut in [text[..text.size - 3], json.pretty(text).cut_last('"').0] {
    expect read_save(cut) == Reading { progress: Progress { towns: [first] }, is_damaged: true }
  }
}

test "text with no town in it is damaged, and gives nothing" {
  expect read_save(each("", "oops", "null", `{"visits": 7}`, `}{`))
    == Reading { progress: none, is_damaged: true }
}

fn saved_town(slug: Str) -> SavedTown {
  SavedTown { town: town_named(slug), ranges: [], was_won: false }
}

test "a damaged town costs no place, and damaged places cost no town" {
  towns = [saved_town("city-7"), saved_town("city-8"), saved_town("village-2")]
  saved_places = [Place { town: towns[0].town, moved_at_ms: 50 }]
  text = json.encode(Progress { saved_places, towns })
  expect read_save(text.replace(`"village"`, "7")).progress
    == Progress { saved_places, towns: towns[..2] }
  expect read_save(text.replace("50", "oops")).progress == Progress { towns }
}
