// Paints the stage's canvas whenever what it shows has changed.
import browser
import ./art/ink { Pen }
import ./art/scene
import ./dials
import ./game
import ./projector
import ./viewport
import ./workshop

pub view Painter() {
  // The lettering depends on how wide the canvas is shown, so any resize calls for a new picture.
  task paint {
    restart on viewport.resizes,
      game.venue,
      game.fixture,
      dials.plan,
      projector.phase,
      projector.time,
      workshop.chosen

    await next_draw()
    canvas = document.element("canvas#stage")
    pen = canvas.get_context("2d") else return
    shown_width = canvas.get_bounding_client_rect().width
    if projector.phase == :planning {
      paint_plan(pen, shown_width)
    } else {
      paint_race(pen, shown_width)
    }
  }
}

fn paint_plan(pen: Pen, shown_width: F64) {
  scene.draw_plan(
    pen,
    viewport.frame,
    shown_width,
    game.venue,
    game.fixture,
    projector.footage,
    game.outlook,
    if game.venue == :workshop { workshop.chosen } else { none },
  )
  if projector.last_try is some(film) { scene.draw_ghosts(pen, game.fixture.course, film) }
}

fn paint_race(pen: Pen, shown_width: F64) {
  is_still = Window.matches_media("(prefers-reduced-motion: reduce)")
  scene.draw_race(
    pen, viewport.frame, shown_width, game.venue, game.fixture, projector.footage, projector.time,
    is_still,
  )
}
