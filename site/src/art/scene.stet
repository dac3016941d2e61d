// Puts the whole picture together, from the back to the front.
import ../card
import ../space { Point }
import ./backdrop
import ./camera { Frame }
import ./ink { Pen }
import ./props
import ./track

pub fn draw(pen: Pen, frame: Frame, event: card.Number) {
  course = card.fixture(event).course
  lens = camera.overview(frame)
  lens.aim(pen, frame)
  backdrop.draw(pen, event, lens.pan())
  track.draw(pen, course)
  props.draw_shadows(pen, course)
  for prop in props.of(course).sorted_by(it => -it.depth(Point {})) { prop.draw(pen) }
}
