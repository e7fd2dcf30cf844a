// No claim says that the generator's search ends, so this runs it for every town that the page
// offers. It takes a few minutes: `stet run slow/every_town.stet`.
import parallel
import /site/src/rules/generator { generate }
import /site/src/rules/level { Level, TownId, last_number }

fn main() {
  for it in Level.all {
    towns = List.filled_by(last_number, index => TownId { level: it, number: index + 1 })
    marks = parallel.map(towns, town => generate(town).evidence.clues.size)
    Console.print(
      "{it.title}: {marks.size} towns, with {marks.sum() / marks.size} marks on average"
    )
  }
}
