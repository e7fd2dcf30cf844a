// A side view along one ray, which shows why a roof is sunny or shaded.
import ../rules/grid { Height, Plot }
import ../rules/plan { Plan, Range, certain_light }
import ../rules/sun { Light, Sun, unit }
import ./pen { Pen, Point, point, rectangle }
import ./tower { roof_colors }

pub const size = (220.0, 180.0)

const ground = 162.0
const margin = 16.0
const half_width = 0.17

// The first tower is the roof's own, and the rest lead toward the sun.
pub data Profile { towers: List<(Text, Range)>, sun: Sun, tallest: Height, light: Light? }

pub fn Profile.new(plan: Plan, roof: Plot, sun: Sun, tallest: Height) -> Profile {
  line = [roof] + sun.crossings(roof, plan.side).map(it => it.plot)
  towers = line.map(plot => (plot.name(), plan.at(plot)))
  Profile { towers, sun, tallest, light: certain_light(plan, roof, sun) }
}

// The sun is on the same side as it is in the plan.
fn Profile.place(self, steps: F64, floors: F64) -> Point {
  along = (steps + 0.5) * (size.0 - margin) / (F64(max(@towers.size, 3)) + 0.3)
  x = if @sun.across > 0 { margin + along } else { size.0 - along }
  point(x, ground - floors * ground / (F64(@tallest) + 1.3))
}

fn Profile.block(self, steps: F64, bottom: F64, top: F64) -> List<Point> {
  (near, far) = (steps - half_width, steps + half_width)
  [@place(near, bottom), @place(far, bottom), @place(far, top), @place(near, top)]
}

pub fn paint(pen: Pen, profile: Profile) {
  pen.fill(rectangle(point(0.0, 0.0), size.0, size.1), "#14162b")
  for floor in 0..=profile.tallest {
    y = profile.place(0.0, F64(floor)).y
    pen.line([point(margin, y), point(size.0 - 4.0, y)], "#ffffff1c")
    if floor > 0 { pen.write("{floor}", point(9.0, y), 9.0, "#9da3c9") }
  }

  paint_band(pen, profile)
  for steps, (name, range) in profile.towers { paint_tower(pen, profile, F64(steps), name, range) }
  paint_ray(pen, profile)
}

// While the roof's height is in doubt, its ray is somewhere in this band.
fn paint_band(pen: Pen, profile: Profile) {
  roof = profile.towers[0].1
  reach = F64(max(profile.towers.size, 3)) - 0.2
  climb = reach * F64(profile.sun.rise) / F64(unit)
  (low, high) = (F64(roof.low), F64(roof.high))
  corners = [(0.0, low), (0.0, high), (reach, high + climb), (reach, low + climb)]
  pen.fill(corners.map(((steps, floors)) => profile.place(steps, floors)), "#ffc85726")
}

fn paint_tower(pen: Pen, profile: Profile, steps: F64, name: Str, range: Range) {
  if not range.is_settled() {
    doubt = profile.block(steps, F64(range.low), F64(range.high))
    pen.fill(doubt, "#5f68a650")
    pen.outline(doubt, "#6d74a6", width: 0.8)
  }

  for floor in 0..range.low {
    pen.fill(profile.block(steps, F64(floor) + 0.05, F64(floor + 1)), "#e4d6b8")
  }

  pen.write(name, profile.place(steps, 0.0).moved(0.0, 10.0), 10.0, "#d9dcf2")
}

// The ray lands on the roof as it's built so far, and has a dot over the middle of each tower.
fn paint_ray(pen: Pen, profile: Profile) {
  roof = F64(profile.towers[0].1.low)
  rise = F64(profile.sun.rise) / F64(unit)
  reach = min(F64(max(profile.towers.size, 3)) - 0.45, (F64(profile.tallest) + 0.8 - roof) / rise)
  source = profile.place(reach, roof + reach * rise)
  pen.fill(profile.block(0.0, roof - 0.28, roof), roof_colors(profile.light).1)
  pen.line([profile.place(0.0, roof), source], "#f5a623", width: 2.0)
  for steps in 0..min(profile.towers.size, reach.to_int_clamped() + 1) {
    pen.disc(profile.place(F64(steps), roof + F64(steps) * rise), 2.8, "#ffc857", rim: "#14162b")
  }

  pen.disc(source, 11.0, "#ffc85740")
  pen.disc(source, 7.0, "#ffc857")
}
