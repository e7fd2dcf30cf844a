// The backdrop of the model: sky, stars, sun, clouds and hills.
import browser
import ./camera { size }
import ./color { rgb }
import ./pen { Pen, Point, point, scatter }
import ./scene { Scene }

const horizon = 256.0

pub fn paint(pen: Pen, scene: Scene) {
  air = pen.context.create_linear_gradient(0, 0, 0, horizon)
  air.add_color_stop(0, scene.daylight.zenith.css())
  air.add_color_stop(1, scene.daylight.horizon.css())
  cover(pen, air)
  paint_stars(pen, scene)
  paint_sun(pen, scene)
  paint_cloud(pen, scene, point(150.0, 62.0), 1.0)
  paint_cloud(pen, scene, point(520.0, 84.0), 0.8)
  for ridge in 0..4 { paint_ridge(pen, scene, F64(ridge)) }
}

fn cover(pen: Pen, gradient: CanvasGradient) {
  pen.context.fill_style = gradient
  pen.context.fill_rect(0, 0, size.0, size.1)
}

fn paint_stars(pen: Pen, scene: Scene) {
  darkness = scene.daylight.lamps - 0.3
  if darkness <= 0.0 { return }
  for star in 0..60 {
    at = point(size.0 * scatter(star), 0.6 * horizon * scatter(star + 100))
    pen.disc(at, 0.5 + 0.7 * scatter(star + 200), rgb(0xffffff).css(opacity: 1.6 * darkness))
  }
}

// The sun fades out as it goes round behind the viewer.
fn paint_sun(pen: Pen, scene: Scene) {
  seen = scene.camera.turned(scene.beam.direction())
  opacity = ((0.85 - seen.y) / 0.25).clamp(0.0, 1.0)
  at = point(size.0 * (0.5 + 0.45 * seen.x), horizon - 28.0 - 168.0 * scene.beam.rise.atan())
  halo = pen.context.create_radial_gradient(at.x, at.y, 10, at.x, at.y, 150)
  halo.add_color_stop(0, rgb(0xffeab0).css(opacity: 0.9 * opacity))
  halo.add_color_stop(0.25, rgb(0xffdca0).css(opacity: 0.35 * opacity))
  halo.add_color_stop(1, rgb(0xffdca0).css(opacity: 0.0))
  cover(pen, halo)
  pen.disc(at, 18.0, rgb(0xfff8dc).css(opacity: opacity))
}

fn paint_cloud(pen: Pen, scene: Scene, at: Point, scale: F64) {
  pen.context.begin_path()
  for (x, y, width) in [(-50.0, 0.0, 110.0), (-26.0, -11.0, 56.0), (10.0, 10.0, 76.0)] {
    pen.context.round_rect(at.x + x * scale, at.y + y * scale, width * scale, 15.0 * scale, 8.0)
  }

  pen.context.fill_style = scene.daylight.sunlight.css(opacity: 0.5 - 0.4 * scene.daylight.lamps)
  pen.context.fill()
}

// Ridge 0 is the farthest, and the haziest.
fn paint_ridge(pen: Pen, scene: Scene, ridge: F64) {
  var outline: List<Point> = [point(size.0, size.1), point(0.0, size.1)]
  for part in 0..=64 {
    x = size.0 * F64(part) / 64.0
    swell = 13.0 * (x / 83.0 + 2.3 * ridge).sin() + 5.0 * (x / 37.0 + 4.1 * ridge).sin()
    outline.push(point(x, horizon - 26.0 + ridge * (22.0 + 7.0 * ridge) + swell))
  }

  land = rgb(0x4f9484).lit_by(scene.daylight.shade)
  pen.fill(outline, scene.daylight.horizon.mixed(land, 0.3 + 0.21 * ridge).css())
}
