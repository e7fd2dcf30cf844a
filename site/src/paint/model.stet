// The tilted model of the town.
import ./ground
import ./pen { Pen, Point }
import ./pin { Pin, pins_in }
import ./scene { Scene, Tower }
import ./sky
import ./tower

type Piece = tree(Point) | tower(Tower) | stem(Pin)

pub fn paint(pen: Pen, scene: Scene) {
  sky.paint(pen, scene)
  ground.paint(pen, scene)
  pins = pins_in(scene)
  pieces = scene.towers.map(it => (it.place, Piece.tower(it)))
    + pins.map(it => (it.place, Piece.stem(it)))
    + ground.tree_places(scene).map(place => (place, Piece.tree(place)))
  for (_, piece) in pieces.sorted_by(((place, _)) => scene.camera.turned(place).y) {
    match piece {
      :tree(place) => ground.paint_tree(pen, scene, place)
      :tower(it) => tower.paint(pen, scene, it)
      :stem(it) => pin.paint_stem(pen, it)
    }
  }

  for it in pins { pin.paint_head(pen, it) }
}
