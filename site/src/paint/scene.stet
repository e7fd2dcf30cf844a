// What the model shows at one instant. The roofs' light comes straight from the rules, and only the
// scenery is worked out in fractions.
import ../rules/clue { Verdict }
import ../rules/day { Season, Time, dusk, hour_at }
import ../rules/game { Game }
import ../rules/grid { Plot, plots }
import ../rules/plan { certain_light }
import ../rules/sun { Light, unit }
import ./camera { Angle, Camera }
import ./color { between }
import ./daylight { Daylight }
import ./pen { Point, is_inside, point, square }
import ./pose { Pose }

pub const tower_width = 0.66

// A tower is built up to `low`, and has scaffolding from there to `high`. Other towers' shadows
// climb its walls as far as `shadow_line`.
pub data Tower {
  plot: Plot,
  place: Point,
  low: F64,
  high: F64,
  shadow_line: F64,
  light: Light?,
  mark: (Light, Verdict)?,
  is_settled: Bool,
  is_narrowed: Bool,
  is_selected: Bool,
}

pub fn Tower.footprint(self) -> List<Point> { square(@place, tower_width) }

// With each `stride` over the ground, a ray climbs `rise` floors.
pub data Beam { stride: Point, rise: F64 }

pub fn Beam.direction(self) -> Point { @stride.scaled(1.0 / @stride.x.hypot(@stride.y)) }

// The towers are in the order that they're painted, from the back to the front.
pub data Scene {
  camera: Camera,
  season: Season,
  daylight: Daylight,
  beam: Beam,
  towers: List<Tower>,
  is_won: Bool,
}

pub fn Scene.new(game: Game, selected: Plot, now: Pose, angle: Angle) -> Scene {
  view_from = Camera(game.side(), game.puzzle.evidence.tallest, angle)
  (season, time) = (game.puzzle.evidence.season, now.whole_time())
  sun = season.sun_at(time)
  towers = plots(game.side()).map(plot => {
    range = game.plan.at(plot)
    shadows = sun.crossings(plot, game.side()).map(it => game.plan.at(it.plot).low - it.headroom)
    Tower {
      plot,
      place: view_from.place_of(plot),
      low: now.extents.at(plot).low,
      high: now.extents.at(plot).high,
      shadow_line: F64(max(shadows.max() else 0, 0)),
      light: certain_light(game.plan, plot, sun),
      mark: mark_on(game, plot, time),
      is_settled: range.is_settled(),
      is_narrowed: range != game.puzzle.evidence.starting_range(plot),
      is_selected: plot == selected,
    }
  })

  Scene {
    camera: view_from,
    season,
    daylight: daylight.at(now.time),
    beam: gliding_beam(season, now.time),
    is_won: game.is_won(),
    towers: towers.sorted_by(it => view_from.turned(it.place).y),
  }
}

fn mark_on(game: Game, roof: Plot, time: Time) -> (Light, Verdict)? {
  mark = try game.puzzle.evidence.mark_on(roof, try hour_at(time))
  (mark.light, mark.verdict(game.plan))
}

fn gliding_beam(season: Season, time: F64) -> Beam {
  whole = time.floor().to_int_clamped(0, dusk - 1)
  (before, after, share) = (beam_at(season, whole), beam_at(season, whole + 1), time - F64(whole))
  Beam {
    stride: before.stride.toward(after.stride, share),
    rise: between(before.rise, after.rise, share),
  }
}

fn beam_at(season: Season, time: Time) -> Beam {
  sun = season.sun_at(time)
  stride = point(F64(sun.across), F64(sun.down)).scaled(1.0 / F64(unit))
  Beam { stride, rise: F64(sun.rise) / F64(unit) }
}

pub data Wall { from: Point, to: Point, outward: Point }

pub fn Tower.walls(self) -> List<Wall> {
  corners = @footprint()
  List.filled_by(corners.size, index => {
    (from, to) = (corners[index], corners[(index + 1) % corners.size])
    Wall { from, to, outward: point(to.y - from.y, from.x - to.x).scaled(1.0 / tower_width) }
  })
}

pub fn Scene.visible_walls(self, tower: Tower) -> List<Wall> {
  tower.walls().filter(wall => @camera.turned(wall.outward).y > 0.0)
}

// The frontmost tower that's drawn at a spot on the canvas.
pub fn Scene.tower_under(self, spot: Point) -> Plot? {
  found = try @towers.last_where(tower => {
    walls = @visible_walls(tower).map(wall => @camera.upright(wall.from, wall.to, 0.0, tower.low))
    is_inside(spot, @camera.flat(tower.footprint(), tower.low))
      or walls.any(it => is_inside(spot, it))
  })

  found.plot
}
