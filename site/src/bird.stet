// The tin ostrich: a spring, two legs and no steering.
import ./course { Footing, half_width }
import ./plan { Plan, max_heading }
import ./space { Point, mm }

// Each click of the key drives the legs for this long.
pub const ticks_per_click = 25

pub const saddle_height = 60 * mm

// The bird's middle stays this far from the track's, since it has a width of its own.
pub const lane_limit = half_width - 15 * mm

// A direction is a Point of this length.
const unit = 10_000

const directions = List.filled_by(2 * max_heading + 1, i => direction_of(i - max_heading))

fn direction_of(degrees: Int) -> Point {
  angle = F64(degrees).to_radians()
  Point {
    x: (angle.cos() * F64(unit)).round().to_int_clamped(),
    y: (angle.sin() * F64(unit)).round().to_int_clamped(),
  }
}

pub type Bird {
  pub readonly place: Point,
  pub readonly direction: Point,
  pub readonly speed: Size,
  // The ticks for which the spring will still drive.
  pub readonly spring: Size,
}

pub fn Bird.new(plan: Plan) -> Bird {
  claim result.spring == plan.clicks * ticks_per_click
  claim result.place == Point {} and result.speed == 0

  Bird {
    place: Point {},
    direction: directions[plan.heading + max_heading],
    speed: 0,
    spring: plan.clicks * ticks_per_click,
  }
}

pub fn Bird.saddle(self) -> Point { Point { ..@place, z: saddle_height } }

pub fn Bird.velocity(self) -> Point {
  Point { x: @direction.x * @speed / unit, y: @direction.y * @speed / unit }
}

// A click that has begun to unwind still counts.
pub fn Bird.clicks_left(self) -> Int { @spring.ceil_div(ticks_per_click) }

pub fn Bird.has_run_down(self) -> Bool { @spring == 0 and @speed == 0 }

// The bird one tick later. It glances off the rails at the sides of the track.
pub fn Bird.after_stride(self, footing: Footing, is_laden: Bool) -> Bird {
  claim result.spring == max(@spring - 1, 0)
  claim result.place == @place.plus(result.velocity())

  var next = Bird { ..self, speed: @next_speed(footing, is_laden), spring: max(@spring - 1, 0) }
  if (@place.y + next.velocity().y).abs() > lane_limit { next.direction.y = -@direction.y }
  next.place = @place.plus(next.velocity())
  next
}

// The bird where it stands, held back by its rider.
pub fn Bird.halted(self) -> Bird { Bird { ..self, speed: 0 } }

// The legs close a twelfth of the gap to their pace in each tick. With no spring, the bird coasts.
fn Bird.next_speed(self, footing: Footing, is_laden: Bool) -> Size {
  if @spring == 0 {
    return max(@speed * (100 - coasting_loss(footing)) / 100 - 8, 0)
  }

  (11 * @speed + pace(@spring, footing, is_laden)) / 12
}

// The speed that the legs work toward, which falls as the spring unwinds.
fn pace(spring: Size, footing: Footing, is_laden: Bool) -> Int {
  load_percent = if is_laden { 100 } else { 145 }
  (1700 + 6 * spring) * load_percent * pace_percent(footing) / 10_000
}

table pace_percent(footing: Footing) -> Int {
  :tin    => 100
  :puddle => 60
  :hay    => 40
}

// The percentage of its speed that a coasting bird loses in a tick.
table coasting_loss(footing: Footing) -> Int {
  :tin    => 2
  :puddle => 6
  :hay    => 12
}

// For as long as the spring drives it, the bird is faster without its rider than with him.
pub proof fn is_faster_when_lightened(bird: Bird, footing: Footing) {
  require bird.spring > 0
  claim bird.after_stride(footing, false).speed > bird.after_stride(footing, true).speed
}
