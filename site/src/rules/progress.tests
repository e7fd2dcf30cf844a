table Scrap   | text: Str {
  number      | "7"
  word        | "null"
  quote       | `"`
  comma       | ","
  open_brace  | `{`
  close_brace | `}`
  open_list   | "["
  close_list  | "]"
  accent      | "é"
}

// Some of a town's text is replaced by scraps.
data Damage { visit: Visit, from: Size, length: Size, scraps: List<Scrap> }

fn Damage.text(self) -> Text {
  intact = json.encode(@visit)
  from = @from % intact.size
  intact[..from] + @scraps.map(it => it.text).join("") + intact[min(from + @length, intact.size)..]
}

test "whatever happens to one town's text, the others are read as they were" (
  before: List<Visit>,
  damage: Damage,
  after: List<Visit>,
) {
  towns = before.map(it => json.encode(it)) + [damage.text()] + after.map(it => json.encode(it))
  found = Progress.from_save(`{"visits":[` + towns.join(",") + "]}")?.visits else []
  expect found.size - before.size - after.size is 0 | 1
  expect found[..before.size] == before and found[found.size - after.size..] == after
}
