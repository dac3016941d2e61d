// Puts the whole picture together, from the back to the front.
import ../bird { saddle_height }
import ../card
import ../forecast { Forecast }
import ../plan { Plan }
import ../space { Point }
import ./backdrop
import ./camera { Frame }
import ./chalk
import ./figures
import ./ink { Pen }
import ./props
import ./track

pub fn draw(pen: Pen, frame: Frame, event: card.Number, plan: Plan, forecast: Forecast) {
  course = card.fixture(event).course
  lens = camera.overview(frame)
  lens.aim(pen, frame)
  backdrop.draw(pen, event, lens.pan())
  track.draw(pen, course)
  props.draw_shadows(pen, course)
  chalk.draw_route(pen, forecast)
  for prop in props.of(course).sorted_by(it => -it.depth(Point {})) { prop.draw(pen) }
  figures.ostrich(pen, figures.Ostrich { key_angle: 0.8 * F64(plan.clicks) })
  ink.placed(
    pen,
    ink.spot_of(Point { z: saddle_height }),
    () => figures.jockey(pen, figures.Jockey {}),
  )
  chalk.draw_flight(pen, forecast)
}
