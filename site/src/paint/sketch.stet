// One of the townspeople's sketches, in ink and wash.
import math { tau }
import ../rules/clue { Clue, Verdict }
import ../rules/grid { Plot, Side, column_name }
import ../rules/plan { Plan }
import ../rules/sun { Sun, unit }
import ./pen { Pen, Point, point, rectangle, scatter }

pub const size = (200.0, 176.0)

const town_width = 132.0
const town_corner = Point { x: 34.0, y: 38.0 }
const ink = "#5b4226"

pub data Sketch { sun: Sun, clues: List<Clue>, plan: Plan, selected: Plot }

pub fn paint(pen: Pen, sketch: Sketch) {
  side = sketch.plan.side
  width = town_width / F64(side)
  for clue in sketch.clues {
    corner = corner_of(clue.roof, side)
    match clue.light {
      :sunny => wash(pen, corner, width)
      :shaded => hatch(pen, corner, width)
    }
  }

  paint_streets(pen, side)
  pen.outline(rectangle(corner_of(sketch.selected, side), width, width), ink, width: 2.5)
  for clue in sketch.clues {
    stamp(
      pen,
      corner_of(clue.roof, side).moved(0.8 * width, 0.8 * width),
      clue.verdict(sketch.plan),
    )
  }

  paint_sun(pen, sketch.sun)
}

// The columns' letters and the rows' numbers, which go between the streets and the sun.
pub fn labels(side: Side) -> List<(Text, Point)> {
  var found = List<(Text, Point)>()
  for line in 0..side {
    along = (F64(line) + 0.5) * town_width / F64(side)
    found.push((column_name(line), town_corner.moved(along, -8.0)))
    found.push(("{line + 1}", town_corner.moved(-7.0, along)))
  }

  found
}

fn corner_of(plot: Plot, side: Side) -> Point {
  width = town_width / F64(side)
  town_corner.moved(F64(plot.column) * width, F64(plot.row) * width)
}

fn wash(pen: Pen, corner: Point, width: F64) {
  center = corner.moved(width / 2.0, width / 2.0)
  pen.fill(rectangle(corner, width, width), "#fbdf92")
  pen.disc(center, width * 0.3, "#ffc040", rim: "#b9801f")
}

fn hatch(pen: Pen, corner: Point, width: F64) {
  pen.fill(rectangle(corner, width, width), "#8890b8")
  strokes = (width / 2.6).to_int_clamped()
  for stroke in 1..strokes {
    reach = 2.0 * width * (F64(stroke) + 0.4 * scatter(stroke)) / F64(strokes)
    (near, far) = (max(reach - width, 1.0), min(reach, width - 1.0))
    pen.line([corner.moved(near, far), corner.moved(far, near)], "#2f3566", width: 1.1)
  }
}

// The lines waver a little and overshoot, as if they were drawn by hand.
fn paint_streets(pen: Pen, side: Side) {
  for street in 0..=side {
    var across = List<Point>(), down = List<Point>()
    for part in 0..=8 {
      along = F64(part) / 8.0 * (town_width + 6.0) - 3.0
      offset = F64(street) * town_width / F64(side) - 0.6
      across.push(town_corner.moved(along, offset + 1.2 * scatter(street * 9 + part)))
      down.push(town_corner.moved(offset + 1.2 * scatter(100 + street * 9 + part), along))
    }

    pen.line(across, ink, width: 0.8)
    pen.line(down, ink, width: 0.8)
  }
}

fn stamp(pen: Pen, at: Point, verdict: Verdict) {
  match verdict {
    :open => {}
    :met => {
      pen.disc(at, 5.2, "#2f7d4f")
      pen.line([at.moved(-2.8, 0.2), at.moved(-0.8, 2.3), at.moved(2.8, -2.2)], "white", width: 1.5)
    }
    :broken => {
      pen.disc(at, 7.0, "#d62f25")
      pen.line([at.moved(-2.6, -2.6), at.moved(2.6, 2.6)], "white", width: 1.7)
      pen.line([at.moved(2.6, -2.6), at.moved(-2.6, 2.6)], "white", width: 1.7)
    }
  }
}

fn paint_sun(pen: Pen, sun: Sun) {
  middle = town_corner.moved(town_width / 2.0, town_width / 2.0)
  (across, down) = (F64(sun.across) / F64(unit), F64(sun.down) / F64(unit))

  // The sun keeps to the edge of the sheet, clear of the labels.
  center = point(
    middle.x + across * (middle.x - 11.0),
    min(middle.y + down * (middle.y - 11.0), size.1 - 12.0),
  )

  pen.disc(center, 5.5, "#ffc040", rim: ink)
  for ray in 0..10 {
    angle = tau * F64(ray) / 10.0
    (x, y) = (angle.cos(), angle.sin())
    pen.line([center.moved(7.5 * x, 7.5 * y), center.moved(10.0 * x, 10.0 * y)], ink)
  }
}
