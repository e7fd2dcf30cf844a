// Generates every town that the page offers. No claim says that the generator's search ends, or
// that a number still gives the puzzle that old links and saves were made for. It takes a few
// minutes: `stet run slow/every_town.stet`.
import codec
import parallel
import sha256
import /site/src/rules/clue { Hour }
import /site/src/rules/generator { generate }
import /site/src/rules/grid { plots }
import /site/src/rules/level { Level, TownId, last_number }
import /site/src/rules/puzzle { Puzzle }

// These were taken from the towns as they were first published.
table published_digest(size: Level) -> Str {
  :hamlet  => "940f416a13a3a53b"
  :village => "229bf295c0a56666"
  :borough => "f3dbb94839ff24dc"
  :city    => "929124beb98aa577"
}

// All that a player can see of a puzzle, and its answer.
fn written_out(made: Puzzle) -> Text {
  var words = "up to {made.evidence.tallest}"
  for plot in plots(made.evidence.side()) {
    words += "; {made.answer.at(plot)}"
    if made.evidence.is_given(plot) { words += " given" }
    for hour in Hour.all {
      mark = made.evidence.mark_on(plot, hour) else continue
      words += " {hour.name} {mark.light.name} {mark.sun.across} {mark.sun.down} {mark.sun.rise}"
    }
  }

  words
}

fn main() -> u8 {
  var status: u8 = 0
  for it in Level.all {
    towns = List.filled_by(last_number, index => TownId { level: it, number: index + 1 })
    puzzles = parallel.map(towns, town => written_out(generate(town)))
    digest = codec.hex(sha256.sha256(puzzles.join("\n"))[..8])
    if digest == published_digest(it) {
      Console.print("{it.title}: {puzzles.size} towns, all as they were published")
    } else {
      Console.print("{it.title}: some towns have changed, and their digest is now {digest}")
      status = 1
    }
  }

  status
}
