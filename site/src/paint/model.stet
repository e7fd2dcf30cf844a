// The tilted model of the town.
import ./ground
import ./pen { Pen, Point }
import ./scene { Scene, Tower }
import ./sky
import ./tower

type Piece = tree(Point) | tower(Tower)

pub fn paint(pen: Pen, scene: Scene) {
  sky.paint(pen, scene)
  ground.paint(pen, scene)
  pieces = scene.towers.map(it => (it.place, Piece.tower(it)))
    + ground.tree_places(scene).map(place => (place, Piece.tree(place)))
  for (_, piece) in pieces.sorted_by(((place, _)) => scene.camera.turned(place).y) {
    match piece {
      :tree(place) => ground.paint_tree(pen, scene, place)
      :tower(it) => tower.paint(pen, scene, it)
    }
  }
}
