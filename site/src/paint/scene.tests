import ../rules/clue { Hour }
import ../rules/helpers { fresh_game, hamlet, plot, won_game }
import ../rules/level { Level, TownId }
import ../rules/plan { Range, exactly }

// The first hamlet, where A3 has 5 floors and B3 is wrongly thought to have 4 or 5.
fn towers_at(time: Time) -> List<Tower> {
  var game = fresh_game(hamlet(1))
  game.set(plot("A3"), exactly(5))
  game.set(plot("B3"), Range { low: 4, high: 5 })
  shown = Scene(game, plot("A1"), Pose.at_rest(game.plan, time), Angle {})
  shown.towers.sorted_by(it => it.plot.name())
}

fn pins_at(time: Time) -> List<Text> {
  towers_at(time).filter_map(it => it.mark.map(pin => "{it.plot.name()} {pin.0.name} {pin.1.name}"))
}

test "pins show a sketch's marks at just its time" {
  expect pins_at(6) == ["B3 shaded broken", "C2 sunny open", "C3 shaded open"]
  expect pins_at(7).is_empty()
  expect pins_at(30) == ["A1 shaded open", "B3 sunny open"]
}

test "a tower has its range, and the shadow of its neighbor" {
  found = towers_at(6).filter(it => it.plot == plot("B3"))
  expect found.map(it => (it.low, it.high, it.shadow_line)) == [(4.0, 5.0, 4.0)]
}

test "at each sketch's time, a finished model has the light that the sketch marks" {
  level = each(Level.hamlet, Level.village, Level.borough, Level.city)
  game = won_game(TownId { level, number: 1 })
  for hour in Hour.all {
    shown = Scene(game, plot("A1"), Pose.at_rest(game.plan, day.time_of(hour)), Angle {})
    for mark in game.puzzle.evidence.marks_in(hour) {
      expect shown.towers.any(
        it => it.plot == mark.roof
          and it.light == mark.light
          and it.mark == (mark.light, Verdict.met)
      )
    }
  }
}
