// The canvas that shows the toy, on which the player can also point out a heading.
import browser
import ./art/camera { Frame }
import ./art/scene
import ./game
import ./shield

// A phone gets a squarer picture, so that the camera can move in further.
fn frame_for_window() -> Frame {
  if Window.matches_media("(max-width: 40rem)") { return Frame { width: 1100.0, height: 640.0 } }
  Frame { width: 1920.0, height: 700.0 }
}

pub view Stage() {
  var frame = frame_for_window()

  // During a drag, this is the heading to go back to if the browser takes over to scroll.
  var heading_before: Int? = none

  task fit_window {
    loop {
      await Window.wait_for(["resize"])
      @frame = frame_for_window()
    }
  }

  task paint {
    restart on @frame, game.event, game.chosen, game.phase, game.time

    await next_draw()
    pen = document.element("canvas#stage").get_context("2d") else return
    if game.phase == :planning {
      scene.draw_plan(pen, @frame, game.event, game.footage, game.outlook)
      if game.last_try is some(film) { scene.draw_ghosts(pen, game.fixture.course, film) }
    } else {
      is_still = Window.matches_media("(prefers-reduced-motion: reduce)")
      scene.draw_race(pen, @frame, game.event, game.footage, game.time, is_still)
    }
  }

  // A press beside the results puts them away, and leaves the plan alone.
  fn press(pointer: PointerEvent) {
    if pointer.button != 0 { return }
    match game.phase {
      :planning => {
        @heading_before = game.chosen.heading
        aim(pointer)
      }
      :racing => return
      :finished => {
        shield.raise(pointer)
        game.enter(game.event)
      }
    }
  }

  fn aim(pointer: PointerEvent) {
    if @heading_before is none or game.phase != :planning { return }
    scale = @frame.width / pointer.width
    degrees = camera.heading_toward((pointer.x * scale, pointer.y * scale), @frame)
    game.turn(:heading, degrees.round().to_int_clamped())
  }

  <canvas
    id="stage"
    width={@frame.width}
    height={@frame.height}
    role="img"
    aria-label="The course for {game.fixture.title}"
    on.pointerdown={press(event)}
    on.pointermove={aim(event)}
    on.pointerup={@heading_before = none}
    on.pointercancel={if @heading_before.take() is some(heading) { game.turn(:heading, heading) }}
  ></canvas>
}
