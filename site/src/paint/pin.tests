import ../rules/clue { Hour }
import ../rules/day { time_of }
import ../rules/grid { Plot }
import ../rules/helpers { won_game }
import ../rules/level { Level, TownId }
import ./camera { Angle }
import ./pose { Pose }

fn expect_clear_heads(scene: Scene, marks: Size) {
  pins = pins_in(scene)
  expect pins.size == marks
  for index, it in pins {
    reach = backing_share * it.radius
    expect reach < it.head.y < it.foot.y and it.head.x == it.foot.x
    for other in pins[..index] {
      expect (it.head.x - other.head.x).hypot(it.head.y - other.head.y) > 1.99 * reach
    }

    // A head is over the sky, its own roof or a tower that's further back.
    if scene.tower_under(it.head) is some(plot) {
      expect scene.camera.turned(scene.camera.place_of(plot)).y <= scene.camera.turned(it.place).y
    }
  }
}

test "from every side, each pin's head is on the canvas, and clear of the rest" {
  level = each(Level.hamlet, Level.village, Level.borough, Level.city)
  game = won_game(TownId { level, number: each(1..4) })
  for hour in Hour.all {
    for tilt in [0.35, 0.62, 1.35] {
      for turn in 0..24 {
        angle = Angle { turn: 0.42 + 0.26 * F64(turn), tilt }
        now = Pose.at_rest(game.plan, time_of(hour))
        scene = Scene(game, Plot { column: 0, row: 0 }, now, angle)
        expect_clear_heads(scene, game.puzzle.evidence.marks_in(hour).size)
      }
    }
  }
}
