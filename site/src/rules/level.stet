import ./day { Season }
import ./grid { Height, Side }

// `most_given` limits the heights that are given. `spare_marks` is how many marks the sketches have
// beyond those that are needed, which makes a puzzle gentler.
pub table Level | title: Str | side: Side | tallest: Height | season: Season | most_given: Size
    | spare_marks: Size {
  hamlet  | "Hamlet"  | 3 | 5 | :spring | 3 | 2
  village | "Village" | 4 | 6 | :spring | 4 | 3
  borough | "Borough" | 5 | 6 | :winter | 6 | 3
  city    | "City"    | 6 | 7 | :summer | 9 | 0
}

pub const last_number = 9999
pub type Number = Int where 1 <= it <= last_number

// Names one puzzle, which is the same for everyone.
pub data TownId { level: Level, number: Number }

// The town that's `offset` numbers further on, if there is one.
pub fn TownId.neighbor(self, offset: i8) -> TownId? {
  TownId { ..self, number: try Number.of(@number + offset) }
}

// How a link names the town, as in "village-3".
pub fn TownId.slug(self) -> Text { "{@level.name}-{@number}" }

pub fn TownId.from_slug(slug: Str) -> TownId? {
  (name, some(digits)) = slug.cut('-') else return none
  TownId { level: try Level.from_name(name), number: try Number.of(try digits.to_int()) }
}

// A link opens the town that it was made for.
pub proof fn slug_reads_back(town: TownId) { claim TownId.from_slug(town.slug()) == town }
