import browser
import ./paint/camera
import ./paint/model
import ./paint/pen { Pen }
import ./paint/profile { Profile }
import ./paint/scene { Scene }
import ./paint/sketch { Sketch }

// The canvas has this many pixels across each unit of a picture, to be sharp on a dense screen.
const density = 2.0

pub type Picture = sketch(Sketch) | model(Scene) | profile(Profile)

// A canvas that's painted again whenever its picture changes. The styles scale it to fit.
pub view Drawing(picture: Picture, ...canvas) {
  var surface: HTMLCanvasElement? = none
  live size = size_of(picture)

  task repaint {
    restart on picture, @surface is none

    context = @surface?.get_context("2d") else return
    context.set_transform(density, 0, 0, density, 0, 0)
    context.clear_rect(0, 0, @size.0, @size.1)
    paint(Pen { context }, picture)
  }

  <canvas
    width={@size.0 * density}
    height={@size.1 * density}
    role="img"
    on.mount={@surface = element}
    ...
  ></canvas>
}

fn size_of(picture: Picture) -> (F64, F64) {
  match picture {
    :sketch(_) => sketch.size
    :model(_) => camera.size
    :profile(_) => profile.size
  }
}

fn paint(pen: Pen, picture: Picture) {
  match picture {
    :sketch(it) => sketch.paint(pen, it)
    :model(it) => model.paint(pen, it)
    :profile(it) => profile.paint(pen, it)
  }
}
