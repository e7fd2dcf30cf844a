// A pin carries a sketch's mark, to be compared with the roof that it stands on.
import ../rules/clue { Verdict }
import ../rules/sun { Light }
import ./pen { Pen, Point, square }
import ./scene { Scene, Tower }

// `place` is on the ground, and the other points are on the canvas. `radius` is that of the mark.
pub data Pin { place: Point, foot: Point, head: Point, radius: F64, light: Light, verdict: Verdict }

// The disc behind the mark is this much larger than it.
const backing_share = 1.6

// A part of the canvas that the middle of a pin's head has to keep out of.
data Obstacle { left: F64, right: F64, top: F64, bottom: F64 }

fn Obstacle.around(points: [Point], room: F64) -> Obstacle {
  (xs, ys) = (points.map(it => it.x).sorted(), points.map(it => it.y).sorted())
  Obstacle {
    left: xs[0] - room,
    right: xs[xs.size - 1] + room,
    top: ys[0] - room,
    bottom: ys[ys.size - 1] + room,
  }
}

fn Obstacle.has(self, spot: Point) -> Bool { @left < spot.x < @right and @top < spot.y < @bottom }

// Each stem grows until its head is above the towers and pins in front of it. A head that was just
// painted over them would seem to mark the wrong roof.
pub fn pins_in(scene: Scene) -> List<Pin> {
  radius = 2.6 + 0.045 * scene.camera.scale
  var pins = List<Pin>(), obstacles = List<Obstacle>()
  for tower in scene.towers.reversed() {
    if tower.mark is some((light, verdict)) {
      foot = scene.camera.project(tower.place, tower.low)
      var head = foot.moved(0.0, -3.0 * radius)
      while obstacles.first_where(it => it.has(head)) is some(found) { head.y = found.top }
      pins.push(Pin { place: tower.place, foot, head, radius, light, verdict })
      obstacles.push(Obstacle.around([head], 2.0 * backing_share * radius))
    }

    corners = tower.footprint()
    outline = scene.camera.flat(corners, 0.0) + scene.camera.flat(corners, tower.low)
    obstacles.push(Obstacle.around(outline, 0.0))
  }

  pins
}

pub fn paint_stem(pen: Pen, pin: Pin) { pen.line([pin.foot, pin.head], "#2a2340", width: 1.5) }

pub fn paint_head(pen: Pen, pin: Pin) {
  backing = if pin.verdict == :broken { "#f0382c" } else { "#fffdf6" }
  pen.disc(pin.head, backing_share * pin.radius, backing, rim: "#2a234080")
  match pin.light {
    :sunny => pen.disc(pin.head, pin.radius, "#ffc857", rim: "#6b4410")
    :shaded => {
      pen.fill(square(pin.head, 1.7 * pin.radius), "#2f3672")
      pen.outline(square(pin.head, 1.7 * pin.radius), "#d5dcff", width: 1.3)
    }
  }
}
