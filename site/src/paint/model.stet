// The tilted model of the town.
import ./pen { Pen }
import ./scene { Scene }
import ./tower

pub fn paint(pen: Pen, scene: Scene) {
  for it in scene.towers { tower.paint(pen, scene, it) }
}
