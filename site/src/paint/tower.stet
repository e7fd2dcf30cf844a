// One tower of the model. It's bare timber until its height is settled.
import ../rules/sun { Light }
import ./color { Color, rgb }
import ./pen { Pen, scatter, square }
import ./scene { Scene, Tower, Wall, tower_width }

const plasters = [0xfff3dc, 0xf7c0a0, 0xfbe3a8, 0xf3b3a8, 0xd8e6cf, 0xffffff]
const pennants = ["#e8483f", "#2bb3a3", "#ffffff", "#c45fd0"]
const timber = 0xcdb08a

pub fn paint(pen: Pen, scene: Scene, tower: Tower) {
  for wall in scene.visible_walls(tower) { paint_wall(pen, scene, tower, wall) }
  paint_roof(pen, scene, tower)
  if tower.high > tower.low and (tower.is_narrowed or tower.is_selected) {
    paint_scaffolding(pen, scene, tower)
  }

  if scene.is_won and tower.mark is none { paint_pennant(pen, scene, tower) }
}

fn paint_wall(pen: Pen, scene: Scene, tower: Tower, wall: Wall) {
  plaster = plasters[(tower.plot.column + 4 * tower.plot.row) % plasters.size]
  surface = rgb(if tower.is_settled { plaster } else { timber })
  facing = wall.outward.dot(scene.beam.direction())

  // Even in the shade, walls differ a little, so that the corners show.
  glow = 0.34 - 0.28 * scene.camera.turned(wall.outward).x.abs()
  pen.fill(
    scene.camera.upright(wall.from, wall.to, 0.0, tower.low),
    scene.daylight.on(surface, glow),
  )
  if facing > 0.0 and tower.shadow_line < tower.low {
    sunlit = scene.camera.upright(wall.from, wall.to, tower.shadow_line, tower.low)
    pen.fill(sunlit, scene.daylight.on(surface, 0.6 + 0.4 * facing))
  }

  for floor in 0..(tower.low + 0.2).to_int_clamped() {
    if tower.is_settled {
      paint_windows(pen, scene, tower, wall, floor)
    } else {
      pen.line(scene.camera.flat([wall.from, wall.to], F64(floor)), "#3c281450")
    }
  }
}

fn paint_windows(pen: Pen, scene: Scene, tower: Tower, wall: Wall, floor: Int) {
  if floor == 0 {
    door = scene.camera.upright(
      wall.from.toward(wall.to, 0.39),
      wall.from.toward(wall.to, 0.61),
      0.0,
      0.68,
    )
    return pen.fill(door, scene.daylight.on(rgb(0x8a4f34), 0.3))
  }

  for index, start in [0.2, 0.62] {
    (left, right) = (wall.from.toward(wall.to, start), wall.from.toward(wall.to, start + 0.18))
    chance = scatter(tower.plot.column * 131 + tower.plot.row * 19 + floor * 2 + index)
    glass = if chance < scene.daylight.lamps { "#ffd873" } else { "#333a5e" }
    pen.fill(scene.camera.upright(left, right, F64(floor) + 0.2, F64(floor) + 0.72), glass)
  }
}

// A roof's color is the same all day, since it's what the player compares with the sketches.
pub table roof_colors(light: Light?) -> (Str, Str) {
  some(:sunny)  => ("#ffe6a3", "#ffc857")
  some(:shaded) => ("#5f68a6", "#3d4583")
  none          => ("#c4bbb2", "#aaa099")
}

fn paint_roof(pen: Pen, scene: Scene, tower: Tower) {
  (parapet, tiles) = roof_colors(tower.light)
  edge = scene.camera.flat(square(tower.place, tower_width + 0.04), tower.low)
  pen.fill(edge, parapet)
  pen.outline(edge, "#2a234055", width: 0.8)
  pen.fill(scene.camera.flat(square(tower.place, tower_width - 0.1), tower.low), tiles)
  if tower.is_selected { pen.outline(edge, "white", width: 2.5) }
}

fn paint_scaffolding(pen: Pen, scene: Scene, tower: Tower) {
  pole = "#ffffffb0"
  for wall in scene.visible_walls(tower) {
    side = scene.camera.upright(wall.from, wall.to, tower.low, tower.high)
    pen.fill(side, "#ffffff22")
    pen.outline(side, pole, width: 0.8)
    for floor in tower.low.ceil().to_int_clamped()..=tower.high.to_int_clamped() {
      pen.line(scene.camera.flat([wall.from, wall.to], F64(floor)), "#ffffff60", width: 0.8)
    }
  }

  pen.outline(scene.camera.flat(tower.footprint(), tower.high), pole, width: 0.8)
}

fn paint_pennant(pen: Pen, scene: Scene, tower: Tower) {
  length = 6.0 + 0.2 * scene.camera.scale
  foot = scene.camera.project(tower.place, tower.low)
  top = foot.moved(0.0, -1.5 * length)
  cloth = [top, top.moved(length, 0.3 * length), top.moved(0.0, 0.6 * length)]
  pen.fill(cloth, pennants[(tower.plot.column + 2 * tower.plot.row) % pennants.size])
  pen.line([foot, top], "#2a2340", width: 1.3)
}
