// How a film is played. Times are in ticks, and may fall between two frames.
import ./film { Film }
import ./space { mm, ticks_per_second }

// The picture lingers for this many ticks after the last frame, while the camera draws back.
pub const curtain = 50.0

const usual_speed = 0.85
const slow_motion = 0.22
const fast_forward = 1.7

pub fn end(film: Film) -> F64 { F64(film.last_tick()) + curtain }

pub fn tick_at(film: Film, time: F64) -> Int { time.floor().to_int_clamped(0, film.last_tick()) }

// Where the film has got to after some more `seconds`.
pub fn advance(film: Film, time: F64, seconds: F64) -> F64 {
  min(time + speed(film, time) * seconds * F64(ticks_per_second), end(film))
}

// A close landing plays in slow motion, and a bird that has lost its rider is hurried along.
fn speed(film: Film, time: F64) -> F64 {
  tick = tick_at(film, time)
  soon = film.frames[tick_at(film, time + 16.0)]
  if tick == film.last_tick() { return usual_speed }
  if soon.last_descent is some(descent) and descent.jockey.is_near(descent.saddle, 70 * mm) {
    if tick < descent.tick + 5 { return slow_motion }
  }

  if film.frames[tick_at(film, time - 30.0)].jockey is :down(_) {
    fast_forward
  } else {
    usual_speed
  }
}
