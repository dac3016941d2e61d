// The canvas that shows the toy, on which the player can also point out a heading.
import browser
import ./art/camera { Frame }
import ./art/scene
import ./game

// A phone gets a squarer picture, so that the camera can move in further.
fn frame_for_window() -> Frame {
  if Window.matches_media("(max-width: 40rem)") { return Frame { width: 1100.0, height: 640.0 } }
  Frame { width: 1920.0, height: 700.0 }
}

pub view Stage() {
  var frame = frame_for_window()
  var is_aiming = false

  task fit_window {
    loop {
      await Window.wait_for(["resize"])
      @frame = frame_for_window()
    }
  }

  task paint {
    restart on @frame, game.event, game.chosen, game.phase, game.time

    await next_draw()
    pen = document.element("canvas#stage").get_context("2d") else return
    if game.phase == :planning {
      scene.draw_plan(pen, @frame, game.event, game.footage, game.outlook)
      if game.last_try is some(film) { scene.draw_ghosts(pen, game.fixture.course, film) }
    } else {
      is_still = Window.matches_media("(prefers-reduced-motion: reduce)")
      scene.draw_race(pen, @frame, game.event, game.footage, game.time, is_still)
    }
  }

  fn aim(pointer: PointerEvent) {
    if not @is_aiming { return }
    scale = @frame.width / pointer.width
    degrees = camera.heading_toward((pointer.x * scale, pointer.y * scale), @frame)
    game.turn(:heading, degrees.round().to_int_clamped())
  }

  <canvas
    id="stage"
    width={@frame.width}
    height={@frame.height}
    role="img"
    aria-label="The course for {game.fixture.title}"
    on.pointerdown={
      @is_aiming = event.button == 0
      aim(event)
    }
    on.pointermove={aim(event)}
    on.pointerup={@is_aiming = false}
    on.pointercancel={@is_aiming = false}
  ></canvas>
}
