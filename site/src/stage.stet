// The canvas that shows the toy, on which the player can also point out a heading.
import browser
import ./art/camera { Frame }
import ./art/scene
import ./game

const frame = Frame { width: 1920.0, height: 700.0 }

pub view Stage() {
  var is_aiming = false

  task paint {
    restart on game.event, game.chosen, game.phase, game.time

    await next_draw()
    pen = document.element("canvas#stage").get_context("2d") else return
    if game.phase == :planning {
      scene.draw_plan(pen, frame, game.event, game.footage, game.outlook)
      if game.last_try is some(film) { scene.draw_ghosts(pen, game.fixture.course, film) }
    } else {
      is_still = Window.matches_media("(prefers-reduced-motion: reduce)")
      scene.draw_race(pen, frame, game.event, game.footage, game.time, is_still)
    }
  }

  fn aim(pointer: PointerEvent) {
    if not @is_aiming { return }
    scale = frame.width / pointer.width
    degrees = camera.heading_toward((pointer.x * scale, pointer.y * scale), frame)
    game.turn(:heading, degrees.round().to_int_clamped())
  }

  <canvas
    id="stage"
    width={frame.width}
    height={frame.height}
    role="img"
    aria-label="The course"
    on.pointerdown={
      @is_aiming = event.button == 0
      aim(event)
    }
    on.pointermove={aim(event)}
    on.pointerup={@is_aiming = false}
    on.pointercancel={@is_aiming = false}
  ></canvas>
}
