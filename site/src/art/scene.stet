// Puts the whole picture together, from the back to the front. `shown_width` is how wide the canvas
// is on the page, in CSS pixels.
import browser
import math { tau }
import ../card { Fixture }
import ../course { Course }
import ../cues
import ../film { Film }
import ../forecast { Forecast }
import ../piece { Piece }
import ../playback
import ../rosettes
import ../shot { Shot }
import ../space { Point }
import ../venue { Venue }
import ./backdrop
import ./camera { Camera, Frame }
import ./chalk
import ./figures
import ./flourishes
import ./handles
import ./ink { Pen, Spot }
import ./pose { Pose }
import ./props { Prop }
import ./track

// The pair wait at the start, with the plan chalked ahead of them.
pub fn draw_plan(
  pen: Pen,
  frame: Frame,
  shown_width: F64,
  venue: Venue,
  fixture: Fixture,
  film: Film,
  forecast: Forecast,
  chosen: Piece?,
) {
  course = fixture.course
  draw_setting(pen, frame, shown_width, camera.overview(frame), venue, course)
  chalk.draw_route(pen, forecast)

  // A flight can seem to go through the ring and really pass behind it, so a true one lights it up.
  ring = fixture.ring
  if forecast.flight.any(place => rosettes.can_grab(place, ring)) {
    ink.disc(pen, ink.spot_of(ring), 27, "#fff27a", edge: 1.0)
  }

  draw_ring(pen, ring)
  draw_cast(pen, course, Pose(course, film, 0.0), _ => 1.0)
  if chosen is some(it) { handles.draw_chosen(pen, it) }
  chalk.draw_flight(pen, forecast, shown_width)
}

pub fn draw_race(
  pen: Pen,
  frame: Frame,
  shown_width: F64,
  venue: Venue,
  fixture: Fixture,
  film: Film,
  time: F64,
  is_still: Bool,
) {
  course = fixture.course
  lens = if is_still { camera.overview(frame) } else { camera.following(film, time, frame) }
  draw_setting(pen, frame, shown_width, lens, venue, course)
  chalk.draw_trail(pen, film, playback.tick_at(film, time))

  pose = Pose(course, film, time)
  ring = fixture.ring
  has_ring = rosettes.ring_tick(film, ring) is some(tick) and tick <= pose.race.tick
  if not has_ring { draw_ring(pen, ring) }
  draw_cast(pen, course, pose, prop => opacity(prop, film, time))

  (x, y) = ink.spot_of(pose.jockey_place)
  if has_ring { brass(pen, (x + 24.0, y - 16.0), 7) }
  if pose.race.jockey is :down(_) { stars(pen, (x, y), time) }
  if time < playback.end(film) { flourishes.draw(pen, cues.of(film, ring), time) }
}

// Leaves a faint copy of the pair where an earlier flight ended, for the next plan to improve on.
pub fn draw_ghosts(pen: Pen, course: Course, film: Film) {
  descent = film.ending().last_descent else return
  pose = Pose(course, film, F64(descent.tick))
  pen.save()
  pen.global_alpha = 0.45
  chalk.draw_trail(pen, film, descent.tick)
  ink.placed(pen, ink.spot_of(pose.bird_place), () => figures.ostrich(pen, pose.ostrich))
  ink.placed(pen, ink.spot_of(descent.jockey), () => figures.jockey(pen, pose.jockey))
  pen.restore()
}

fn draw_setting(
  pen: Pen,
  frame: Frame,
  shown_width: F64,
  lens: Camera,
  venue: Venue,
  course: Course,
) {
  lens.aim(pen, frame)
  backdrop.draw(pen, venue, lens.pan())
  track.draw(pen, course, shown_width)
  props.draw_shadows(pen, course)
}

// Whatever would hide the bird at the moment of the photograph fades for a little while around it.
fn opacity(prop: Prop, film: Film, time: F64) -> F64 {
  moment = Shot(film).tick
  if not prop.may_hide(film.frames[moment].bird.place) { return 1.0 }
  ink.blend(0.4, 1.0, ink.ease(((time - F64(moment)).abs() - 15.0) / 20.0))
}

// A jockey who is off the ground and out of the saddle is drawn last, so that he's never lost.
fn draw_cast(pen: Pen, course: Course, pose: Pose, opacity_of: fn(Prop) -> F64) {
  ink.on_ground(pen, pose.bird_place, () => ink.oval(pen, (0.0, 0.0), (30.0, 13.0), ink.shade))
  ink.on_ground(pen, pose.jockey_place, () => ink.disc(pen, (0.0, 0.0), 12, ink.shade))

  bird = pose.bird_place
  flats = props.of(course).sorted_by(prop => -prop.depth(bird))
  behind = flats.count(prop => prop.depth(bird) >= ink.millimeters(bird.y))
  for prop in flats[..behind] { draw_flat(pen, prop, opacity_of(prop)) }
  ink.placed(pen, (0.0, -pose.hop), () => {
    ink.placed(pen, ink.spot_of(bird), () => figures.ostrich(pen, pose.ostrich))
    if pose.race.is_seated() { draw_jockey(pen, pose) }
  })

  for prop in flats[behind..] { draw_flat(pen, prop, opacity_of(prop)) }
  if not pose.race.is_seated() { draw_jockey(pen, pose) }
}

fn draw_flat(pen: Pen, prop: Prop, alpha: F64) {
  pen.save()
  pen.global_alpha = alpha
  prop.draw(pen)
  pen.restore()
}

fn draw_jockey(pen: Pen, pose: Pose) {
  ink.placed(pen, ink.spot_of(pose.jockey_place), () => figures.jockey(pen, pose.jockey))
}

// The ring hangs from a balloon.
fn draw_ring(pen: Pen, ring: Point) {
  (x, y) = ink.spot_of(ring)
  chalk.plumb_line(pen, ring, "rgb(150 105 10 / 0.55)")
  ink.line(pen, [(x, y - 14.0), (x, y - 50.0)], ink.black, 1)
  ink.polygon(pen, [(x - 3.0, y - 46.0), (x, y - 52.0), (x + 3.0, y - 46.0)], ink.blue, edge: 1.0)
  ink.oval(pen, (x, y - 70.0), (17.0, 20.0), ink.blue, edge: 1.2)
  ink.oval(pen, (x - 6.0, y - 77.0), (3.0, 6.0), "#9cc4ea", angle: 0.5)
  brass(pen, (x, y), 14)
}

fn brass(pen: Pen, at: Spot, radius: F64) {
  ink.circle(pen, at, radius)
  ink.tube(pen, ink.gold, radius / 3.5)
}

fn stars(pen: Pen, over: Spot, time: F64) {
  for i in 0..3 {
    angle = time / 14.0 + tau * F64(i) / 3.0
    ink.disc(
      pen,
      (over.0 + 17.0 * angle.cos(), over.1 - 40.0 + 5.0 * angle.sin()),
      2.6,
      ink.gold,
      edge: 0.8,
    )
  }
}
