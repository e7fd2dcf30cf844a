// A few plain ways to draw on a canvas.
import browser
import math { tau }

pub data Point { x: F64, y: F64 }

pub fn point(x: F64, y: F64) -> Point { Point { x, y } }

pub fn Point.moved(self, across: F64, down: F64) -> Point { point(@x + across, @y + down) }

pub fn Point.scaled(self, factor: F64) -> Point { point(@x * factor, @y * factor) }

pub fn Point.dot(self, other: Point) -> F64 { @x * other.x + @y * other.y }

pub fn Point.toward(self, other: Point, share: F64) -> Point {
  @moved((other.x - @x) * share, (other.y - @y) * share)
}

pub fn square(center: Point, width: F64) -> List<Point> {
  rectangle(center.moved(-width / 2.0, -width / 2.0), width, width)
}

pub fn rectangle(corner: Point, width: F64, height: F64) -> List<Point> {
  [corner, corner.moved(width, 0.0), corner.moved(width, height), corner.moved(0.0, height)]
}

// Whether a spot is inside a convex shape, which puts it on the same side of every edge.
pub fn is_inside(spot: Point, corners: [Point]) -> Bool {
  sides = List.filled_by(corners.size, index => {
    (from, to) = (corners[index], corners[(index + 1) % corners.size])
    (to.x - from.x) * (spot.y - from.y) - (to.y - from.y) * (spot.x - from.x)
  })

  sides.all(it => it > 0.0) or sides.all(it => it < 0.0)
}

// A number from 0 to 1 that looks random, and is the same at every repaint.
pub fn scatter(seed: Int) -> F64 {
  ((F64(seed) * 12.9898 + 4.1).sin() * 43758.5453).floor_mod(1.0)
}

pub data Pen { context: CanvasRenderingContext2D }

pub fn Pen.fill(self, corners: [Point], color: Str) {
  @follow(corners)
  @context.fill_style = color
  @context.fill()
}

pub fn Pen.line(self, points: [Point], color: Str, width: F64 = 1.0) {
  @follow(points)
  @stroke(color, width)
}

pub fn Pen.outline(self, corners: [Point], color: Str, width: F64 = 1.0) {
  @follow(corners)
  @context.close_path()
  @stroke(color, width)
}

pub fn Pen.disc(self, center: Point, radius: F64, color: Str, rim: Str? = none) {
  @context.begin_path()
  @context.arc(center.x, center.y, radius, 0, tau)
  @context.fill_style = color
  @context.fill()
  if rim is some(rim_color) { @stroke(rim_color, 1.3) }
}

pub fn Pen.write(self, text: Str, center: Point, size: F64, color: Str, halo: Str? = none) {
  @context.font = "600 {size}px system-ui, sans-serif"
  @context.text_align = :center
  @context.text_baseline = :middle
  if halo is some(halo_color) {
    @set_stroke(halo_color, 0.34 * size)
    @context.stroke_text(text, center.x, center.y)
  }

  @context.fill_style = color
  @context.fill_text(text, center.x, center.y)
}

// Keeps what `paint` draws inside these shapes, which all have to wind the same way.
pub fn Pen.within(self, shapes: [List<Point>], paint: fn()) {
  @context.save()
  @context.begin_path()
  for shape in shapes {
    @context.move_to(shape[0].x, shape[0].y)
    for it in shape { @context.line_to(it.x, it.y) }
  }

  @context.clip()
  paint()
  @context.restore()
}

fn Pen.follow(self, points: [Point]) {
  @context.begin_path()
  for it in points { @context.line_to(it.x, it.y) }
}

fn Pen.stroke(self, color: Str, width: F64) {
  @set_stroke(color, width)
  @context.stroke()
}

fn Pen.set_stroke(self, color: Str, width: F64) {
  @context.stroke_style = color
  @context.line_width = width
  @context.line_cap = :round
  @context.line_join = :round
}
