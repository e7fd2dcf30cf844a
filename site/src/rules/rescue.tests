import ./helpers { town_named }

table Scrap   | text: Str {
  number      | "7"
  word        | "null"
  quote       | `"`
  comma       | ","
  open_brace  | `{`
  close_brace | `}`
  open_list   | "["
  close_list  | "]"
  accent      | "é"
}

// Some of a town's text is replaced by scraps.
data Damage { visit: Visit, from: Size, length: Size, scraps: List<Scrap> }

fn Damage.text(self) -> Text {
  intact = json.encode(@visit)
  from = @from % intact.size
  intact[..from] + @scraps.map(it => it.text).join("") + intact[min(from + @length, intact.size)..]
}

test "whatever happens to one town's text, the others are read as they were" (
  before: List<Visit>,
  damage: Damage,
  after: List<Visit>,
) {
  towns = before.map(it => json.encode(it)) + [damage.text()] + after.map(it => json.encode(it))
  found = read_save(`{"visits":[` + towns.join(",") + "]}").progress?.visits else []
  expect found.size - before.size - after.size is 0 | 1
  expect found[..before.size] == before and found[found.size - after.size..] == after
}

test "a sound save is read whole, and isn't called damaged" (progress: Progress) {
  expect read_save(json.encode(progress)) == Reading { progress }
}

test "a save that's cut short, or laid out by hand, gives up its whole towns" (
  first: Visit,
  last: Visit,
) {
  text = json.encode(Progress { visits: [first, last] })
  for cut in [text[..text.size - 3], json.pretty(text).cut_last('"').0] {
    expect read_save(cut) == Reading { progress: Progress { visits: [first] }, is_damaged: true }
  }
}

test "text with no town in it is damaged, and gives nothing" {
  expect read_save(each("", "oops", "null", `{"visits": 7}`, `}{`))
    == Reading { progress: none, is_damaged: true }
}

fn visit(slug: Str) -> Visit { Visit { town: town_named(slug), ranges: [], was_won: false } }

test "a damaged town costs no place, and damaged places cost no town" {
  visits = [visit("city-7"), visit("city-8"), visit("village-2")]
  saved_places = [Place { town: visits[0].town, moved_at_ms: 50 }]
  text = json.encode(Progress { saved_places, visits })
  expect read_save(text.replace(`"village"`, "7")).progress
    == Progress { saved_places, visits: visits[..2] }
  expect read_save(text.replace("50", "oops")).progress == Progress { visits }
}
