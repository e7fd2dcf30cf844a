// The sundial that the town stands on, with its lawn, its trees and the shadows that cross it.
import math { tau }
import ../rules/day { Season }
import ../rules/grid { Plot, column_name }
import ./camera { plinth_radius }
import ./color { rgb }
import ./pen { Pen, Point, point, scatter, square }
import ./scene { Scene }

const middle = Point { x: 0.0, y: 0.0 }

// The lawn takes up this much of the plinth's radius, and the dial has the rest.
const lawn_share = 0.92

data Greenery { lawn: Int, leaves: Int }

table greenery(season: Season) -> Greenery {
  :winter => Greenery { lawn: 0xf6f9ff, leaves: 0x5f9184 }
  :spring => Greenery { lawn: 0xa9cf7e, leaves: 0xffc2d4 }
  :summer => Greenery { lawn: 0xb4c46a, leaves: 0x66a458 }
}

pub fn paint(pen: Pen, scene: Scene) {
  paint_plinth(pen, scene)
  paint_surface(pen, scene, 1.0)
  pen.within(shadows(scene), () => paint_surface(pen, scene, 0.0))
  paint_labels(pen, scene)
}

fn polar(turns: F64, radius: F64) -> Point {
  point((tau * turns).cos(), (tau * turns).sin()).scaled(radius)
}

fn circle(radius: F64) -> List<Point> {
  List.filled_by(72, part => polar(F64(part) / 72.0, radius))
}

fn paint_plinth(pen: Pen, scene: Scene) {
  radius = plinth_radius(scene.camera.side)
  top = scene.camera.flat(circle(radius), 0.0)
  pen.fill(top.map(it => it.moved(0.0, 21.0)), "#0a0c2038")
  for depth in [14.0, 9.0, 4.0] {
    pen.fill(top.map(it => it.moved(0.0, depth)), scene.daylight.on(rgb(0x9a7444), 0.3))
  }

  pen.fill(top, scene.daylight.on(rgb(0xe2bd76), 0.9))
  for notch in 0..48 {
    turns = F64(notch) / 48.0
    inner = if notch % 6 == 0 { lawn_share } else { 0.965 }
    pen.line(
      scene.camera.flat([polar(turns, inner * radius), polar(turns, radius)], 0.0),
      "#5b422699",
    )
  }

  paint_pointer(pen, scene, radius)
}

// An arrow on the dial shows where the light comes from, even when the sun is out of sight.
fn paint_pointer(pen: Pen, scene: Scene, radius: F64) {
  rim = scene.beam.direction().scaled(1.03 * radius)
  (x, y) = (0.05 * rim.y, -0.05 * rim.x)
  arrow =
    scene.camera.flat([rim.scaled(lawn_share / 1.03), rim.moved(x, y), rim.moved(-x, -y)], 0.0)
  pen.fill(arrow, "#fff6d8")
  pen.outline(arrow, "#6b4410", width: 1.2)
}

fn paint_surface(pen: Pen, scene: Scene, exposure: F64) {
  lawn = scene.camera.flat(circle(lawn_share * plinth_radius(scene.camera.side)), 0.0)
  pen.fill(lawn, scene.daylight.on(rgb(greenery(scene.season).lawn), exposure))
  streets = scene.camera.flat(square(middle, F64(scene.camera.side) + 0.1), 0.0)
  pen.fill(streets, scene.daylight.on(rgb(0xd3c3a5), exposure))
  for tower in scene.towers {
    paving = scene.camera.flat(square(tower.place, 0.94), 0.0)
    pen.fill(paving, scene.daylight.on(rgb(0xeee2c8), exposure))
  }
}

// Each wall that faces away from the sun sweeps a strip of shadow over the ground.
fn shadows(scene: Scene) -> List<List<Point>> {
  var strips = List<List<Point>>()
  for tower in scene.towers {
    cast = scene.beam.stride.scaled(-tower.low / scene.beam.rise)
    for wall in tower.walls() {
      if wall.outward.dot(cast) <= 0.0 { continue }
      strip = [wall.from, wall.to, wall.to.moved(cast.x, cast.y), wall.from.moved(cast.x, cast.y)]
      strips.push(scene.camera.flat(strip, 0.0))
    }
  }

  strips
}

// A pale halo keeps a label readable, whatever light or shadow is on the lawn.
fn paint_labels(pen: Pen, scene: Scene) {
  size = 10.0 + 0.07 * scene.camera.scale
  for line in 0..scene.camera.side {
    below =
      scene.camera.place_of(Plot { column: line, row: scene.camera.side - 1 }).moved(0.0, 0.78)
    beside = scene.camera.place_of(Plot { column: 0, row: line }).moved(-0.75, 0.0)
    for (label, place) in [(column_name(line), below), ("{line + 1}", beside)] {
      pen.write(label, scene.camera.project(place, 0.0), size, "#1c2030", halo: "#fff6dc")
    }
  }
}

// A few trees stand on the lawn beside the two sides of the square that have no labels.
pub fn tree_places(scene: Scene) -> List<Point> {
  List.filled_by(8, tree => {
    turns = [-0.066, -0.036, 0.022, 0.058][tree % 4] - F64(tree / 4) / 4.0
    polar(turns, plinth_radius(scene.camera.side) * (0.76 + 0.1 * scatter(tree)))
  })
}

pub fn paint_tree(pen: Pen, scene: Scene, place: Point) {
  leaves = rgb(greenery(scene.season).leaves)
  radius = 3.0 + 0.07 * scene.camera.scale
  foot = scene.camera.project(place, 0.0)
  crown = foot.moved(0.0, -1.7 * radius)
  pen.line([foot, crown], scene.daylight.on(rgb(0x74503a), 0.4), width: 0.28 * radius)
  for (x, y) in [(-0.45, 0.15), (0.45, 0.15), (0.0, -0.4)] {
    pen.disc(crown.moved(x * radius, y * radius), 0.72 * radius, scene.daylight.on(leaves, 0.45))
  }

  sunward = scene.camera.turned(scene.beam.direction()).x
  pen.disc(
    crown.moved(0.3 * radius * sunward, -0.35 * radius),
    0.6 * radius,
    scene.daylight.on(leaves, 1.0),
  )
}
