// The canvas that shows the toy.
import browser
import ./art/camera { Frame }
import ./art/scene
import ./game

const frame = Frame { width: 1920.0, height: 700.0 }

pub view Stage() {
  task paint {
    restart on game.event

    await next_draw()
    canvas = document.element("canvas#stage")
    pen = canvas.get_context("2d") else return
    scene.draw(pen, frame, game.event)
  }

  <canvas
    id="stage"
    width={frame.width}
    height={frame.height}
    role="img"
    aria-label="The course"
  ></canvas>
}
