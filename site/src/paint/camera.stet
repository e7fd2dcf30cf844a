// Projects the model onto the canvas. On the ground, a unit is a plot, from the town's middle.
import math { tau }
import ../rules/grid { Height, Plot, Side }
import ./pen { Point, point }

pub const size = (640.0, 464.0)

const floor_height = 0.3
const plinth_room = 30.0
const sky_room = 52.0

// `turn` goes round the town, and `tilt` up from the horizon. Both are in radians.
pub data Angle { turn: F64 = 0.42, tilt: F64 = 0.62 }

// Follows a drag of so many pixels.
pub fn Angle.follow(edit self, across: F64, down: F64) {
  @turn = (@turn + across / 130.0).floor_mod(tau)
  @tilt = (@tilt + down / 200.0).clamp(0.35, 1.35)
}

pub type Camera { pub readonly side: Side, pub readonly scale: F64, angle: Angle, center: Point }

// Frames the town so that it would fit even if every tower were as tall as it can be.
pub fn Camera.new(side: Side, tallest: Height, angle: Angle) -> Camera {
  front = plinth_radius(side) * angle.tilt.sin()
  skyline = 0.7 * F64(side) * angle.tilt.sin() + F64(tallest) * floor_height * angle.tilt.cos()
  scale = min(
    0.44 * size.0 / plinth_radius(side),
    (size.1 - plinth_room - sky_room) / (front + max(front, skyline)),
  )
  Camera { side, scale, angle, center: point(size.0 / 2.0, size.1 - plinth_room - front * scale) }
}

pub fn plinth_radius(side: Side) -> F64 { 0.72 * F64(side) + 0.55 }

pub fn Camera.place_of(self, plot: Plot) -> Point {
  middle = F64(@side - 1) / 2.0
  point(F64(plot.column) - middle, F64(plot.row) - middle)
}

// Turns a place on the ground, so that x runs to the viewer's right and y toward the viewer.
pub fn Camera.turned(self, place: Point) -> Point {
  (sine, cosine) = (@angle.turn.sin(), @angle.turn.cos())
  point(place.x * cosine + place.y * sine, place.y * cosine - place.x * sine)
}

pub fn Camera.project(self, place: Point, floors: F64) -> Point {
  seen = @turned(place)
  lift = floors * floor_height * @angle.tilt.cos()
  @center.moved(seen.x * @scale, (seen.y * @angle.tilt.sin() - lift) * @scale)
}

// A level shape, at a height.
pub fn Camera.flat(self, corners: [Point], floors: F64) -> List<Point> {
  corners.map(it => @project(it, floors))
}

// An upright rectangle, over the line between two places.
pub fn Camera.upright(self, from: Point, to: Point, bottom: F64, top: F64) -> List<Point> {
  [@project(from, bottom), @project(to, bottom), @project(to, top), @project(from, top)]
}
