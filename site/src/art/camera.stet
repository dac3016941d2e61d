// Which part of the toy the canvas shows.
import browser
import ../film { Film }
import ../playback
import ../race { Race }
import ./ink { Pen, Spot }
import ./track

// A canvas's size in pixels.
pub data Frame { width: F64, height: F64 }

// The picture's sizes. A phone's is squarer, so that the camera can move in further.
pub table Format | frame: Frame {
  wide           | Frame { width: 1920.0, height: 700.0 }
  phone          | Frame { width: 1100.0, height: 640.0 }
}

// The camera looks at a spot, and takes in `width` millimeters from side to side.
pub data Camera { x: F64, y: F64, width: F64 }

const resting_x = 672.0
pub const resting_width = 1660.0
const lowest_y = 150.0

// The room that the bird needs to see out of the tallest haystack.
const craned_height = 190.0

// The picture's sides go no further than just beyond the toy's ends.
pub const leftmost_x = resting_x - resting_width / 2.0
const rightmost_x = track.end + 160.0

// The whole course, with the front of the toy near the bottom of the picture.
pub fn overview(frame: Frame) -> Camera {
  height = resting_width * frame.height / frame.width
  Camera { x: resting_x, y: lowest_y - height / 2.0, width: resting_width }
}

// Moves in on the pair after the release, follows them as far as the toy's edges, and draws back at
// the end.
pub fn following(film: Film, time: F64, frame: Frame) -> Camera {
  // An average over the frames on either side takes the jerks out.
  var close = Camera { x: 0.0, y: 0.0, width: 0.0 }
  for i in 0..41 {
    race = film.frames[playback.tick_at(film, time + F64(2 * i - 30))]
    close = close.toward(framing(race, frame), 1.0 / F64(i + 1))
  }

  share = min(ink.ease(time / 45.0), ink.ease((playback.end(film) - time) / playback.curtain))
  wide = if time < F64(film.last_tick()) { overview(frame) } else { closing(film.ending(), frame) }
  wide.toward(close, share)
}

// The overview, moved along if that's needed to keep a pair who have overrun the finish.
fn closing(race: Race, frame: Frame) -> Camera {
  foremost = max(ink.spot_of(race.bird.place).0, ink.spot_of(race.jockey_place()).0)
  Camera { ..overview(frame), x: max(resting_x, foremost + 70.0 - resting_width / 2.0) }
}

fn framing(race: Race, frame: Frame) -> Camera {
  (bird, jockey) = (ink.spot_of(race.bird.place), ink.spot_of(race.jockey_place()))
  aspect = frame.width / frame.height

  // It looks below the toy's front only for a jockey who is coming down there.
  bottom = max(min(bird.1 + 70.0, lowest_y), jockey.1 + 70.0)
  top = min(bird.1 - craned_height, jockey.1 - 100.0)
  height = max(bottom - top, 345.0)

  // It draws back beyond the overview for a pair who are far apart, but not for a high flight.
  width = max(min(height * aspect, resting_width), (bird.0 - jockey.0).abs() + 330.0)
  x = ((bird.0 + jockey.0) / 2.0 + 20.0).clamp(leftmost_x + width / 2.0, rightmost_x - width / 2.0)
  Camera { x, y: bottom - width / aspect / 2.0, width }
}

fn Camera.toward(self, other: Camera, share: F64) -> Camera {
  Camera {
    x: ink.blend(@x, other.x, share),
    y: ink.blend(@y, other.y, share),
    width: ink.blend(@width, other.width, share),
  }
}

pub fn Camera.pan(self) -> F64 { @x - resting_x }

pub fn Camera.aim(self, pen: Pen, frame: Frame) {
  scale = frame.width / @width
  pen.set_transform(
    scale,
    0,
    0,
    scale,
    frame.width / 2.0 - @x * scale,
    frame.height / 2.0 - @y * scale,
  )
  pen.line_cap = :round
  pen.line_join = :round
}

// What's drawn at so many millimeters from the overview's top left corner.
pub fn spot_at(from_corner: Spot, frame: Frame) -> Spot {
  lens = overview(frame)
  height = lens.width * frame.height / frame.width
  (lens.x - lens.width / 2.0 + from_corner.0, lens.y - height / 2.0 + from_corner.1)
}

// The heading, in degrees, from the start to the ground that's drawn at a spot.
pub fn heading_toward(spot: Spot) -> F64 {
  (x, y) = spot
  across = -y / ink.tilt
  along = x - ink.lean * across

  // Near the start, or behind it, the smallest movement would swing the bird right round.
  across.atan2(max(along, 150.0)).to_degrees()
}
