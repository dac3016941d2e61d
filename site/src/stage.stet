// The canvas that shows the toy, on which the player can also point out a heading.
import browser
import ./art/camera { Frame }
import ./art/scene
import ./game
import ./shield

// A phone gets a squarer picture, so that the camera can move in further.
fn frame_for_window() -> Frame {
  if Window.matches_media("(max-width: 40rem)") { return Frame { width: 1100.0, height: 640.0 } }
  Frame { width: 1920.0, height: 700.0 }
}

// The one pointer that's steering, and the heading to go back to if the browser takes over to
// scroll.
data Drag { pointer: Int, heading_before: Int }

pub view Stage() {
  var frame = frame_for_window()
  var drag: Drag? = none

  // The lettering depends on how wide the canvas is shown, so any resize calls for a new picture.
  var resizes = 0

  task fit_window {
    loop {
      await Window.wait_for(["resize"])
      @frame = frame_for_window()
      @resizes += 1
    }
  }

  task paint {
    restart on @resizes, game.venue, game.fixture, game.chosen, game.phase, game.time

    await next_draw()
    canvas = document.element("canvas#stage")
    pen = canvas.get_context("2d") else return
    shown_width = canvas.get_bounding_client_rect().width
    if game.phase == :planning {
      scene.draw_plan(pen, @frame, shown_width, game.venue, game.fixture, game.footage, game.outlook)
      if game.last_try is some(film) { scene.draw_ghosts(pen, game.fixture.course, film) }
    } else {
      is_still = Window.matches_media("(prefers-reduced-motion: reduce)")
      scene.draw_race(pen, @frame, shown_width, game.venue, game.fixture, game.footage, game.time, is_still)
    }
  }

  // A press beside the results puts them away, and leaves the plan alone.
  fn press(pointer: PointerEvent) {
    if pointer.button != 0 { return }
    match game.phase {
      :planning => {
        if @drag is some(first) and first.pointer != pointer.id { return }
        @drag = Drag { pointer: pointer.id, heading_before: game.chosen.heading }
        aim(pointer)
      }
      :racing => return
      :finished => {
        shield.raise(pointer)
        game.enter(game.venue)
      }
    }
  }

  fn aim(pointer: PointerEvent) {
    if @drag?.pointer != some(pointer.id) or game.phase != :planning { return }
    scale = @frame.width / pointer.width
    degrees = camera.heading_toward((pointer.x * scale, pointer.y * scale), @frame)
    game.turn(:heading, degrees.round().to_int_clamped())
  }

  fn end_drag(pointer: PointerEvent) -> Drag? {
    if @drag?.pointer == some(pointer.id) { @drag.take() } else { none }
  }

  <canvas
    id="stage"
    width={@frame.width}
    height={@frame.height}
    role="img"
    aria-label="The course for {game.fixture.title}"
    on.pointerdown={press(event)}
    on.pointermove={aim(event)}
    on.pointerup={_ = end_drag(event)}
    on.pointercancel={
      if end_drag(event) is some(ended) { game.turn(:heading, ended.heading_before) }
    }
  ></canvas>
}
