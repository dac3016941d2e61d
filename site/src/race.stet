// One race, a tick at a time. Nothing but `Race.step` can change a race, so its claims are the
// rules of the game.
import ./bird { Bird, saddle_height, ticks_per_click }
import ./course { Course, Obstacle, finish_line }
import ./flight { Flight }
import ./plan { Grip, Plan }
import ./space { Point, crosses, mm }

// The jockey has to come down this near the middle of the saddle.
pub const saddle_reach = 18 * mm

// The bird is followed this far past the finish.
const run_out = 70 * mm

pub type Jockey = seated | flying(Flight) | down(Point)

// Whether the bird has crossed the line, and if so whether that counted.
pub type Finish = ahead | counted | void

// The moment when a flight came down to the saddle's height, or was cut short.
pub data Descent {
  tick: Int,
  jockey: Point,
  saddle: Point,
  // What kept him from a saddle that was within his reach.
  blocked_by: Obstacle? = none,
}

pub type Race {
  pub readonly grip: Grip,
  pub readonly bird: Bird,
  pub readonly jockey: Jockey = :seated,
  pub readonly tick: Size = 0,
  // The jolt that the bird took in this tick, in tenths of a notch of grip.
  pub readonly jolt: Int = 0,
  pub readonly has_remounted: Bool = false,
  pub readonly last_descent: Descent? = none,
  pub readonly stopped_by: Obstacle? = none,
  pub readonly finish: Finish = :ahead,
}
  // A race that counts always has a landing to show for it.
  claim if @finish == :counted { @has_remounted }
  claim if @has_remounted { @last_descent is not none }

pub fn Race.new(plan: Plan) -> Race {
  claim result.bird.spring == plan.clicks * ticks_per_click and result.grip == plan.grip
  claim result.is_seated() and not result.has_remounted and result.finish == :ahead
  claim result.bird == Bird(plan) and result.tick == 0
  claim result.last_descent is none and result.stopped_by is none

  Race { grip: plan.grip, bird: Bird(plan) }
}

pub fn Race.is_seated(self) -> Bool { @jockey is :seated }

pub fn Race.is_flying(self) -> Bool { @jockey is :flying(_) }

pub fn Race.jockey_place(self) -> Point {
  match @jockey {
    :seated => @bird.saddle()
    :flying(flight) => flight.place
    :down(place) => place
  }
}

pub fn Race.is_over(self) -> Bool {
  is_wedged = @is_seated() and @stopped_by is not none
  has_stopped = @bird.has_run_down() or @bird.place.x >= finish_line + run_out
  is_wedged or (has_stopped and not @is_flying())
}

pub fn Race.step(edit self, course: Course) {
  spec before = old self
  claim @grip == before.grip and @tick == before.tick + 1

  // The bird feels the jockey's weight just when he's in the saddle, and only he can hold it back.
  spec footing = course.footing(before.bird.place)
  spec laden = before.bird.after_stride(footing, true)
  claim @bird
    == if not before.is_seated() {
      before.bird.after_stride(footing, false)
    } else if course.obstacle(before.bird.saddle(), laden.saddle()) is none {
      laden
    } else {
      before.bird.halted()
    }

  claim if before.is_seated() {
    @stopped_by == course.obstacle(before.bird.saddle(), laden.saddle())
  }

  // While the spring drives it, the bird is faster without him, whether he's flying or has fallen.
  claim if before.bird.after_stride(footing, true) returns ridden {
    if not before.is_seated() and before.bird.spring > 0 { @bird.speed > ridden.speed }
  }

  // The spring never regains anything.
  claim @bird.spring <= before.bird.spring

  // The jockey comes off when a jolt exceeds his grip, and at no other time.
  claim if before.is_seated() { @is_seated() == (@jolt <= 10 * @grip) }

  // Every bump that he rides over jolts him, by at least its size times the bird's speed.
  claim every bump in course.bumps {
    is_met =
      before.bird.place.x < bump.x <= @bird.place.x and bump.right <= @bird.place.y <= bump.left
    if before.is_seated() and is_met { @jolt >= bump.size * @bird.speed / 100 }
  }

  // A jolt comes only from a bump that the bird has just run over, and is no more than that.
  claim if @jolt != 0 {
    any bump in course.bumps {
      before.bird.place.x < bump.x <= @bird.place.x
        and bump.right <= @bird.place.y <= bump.left
        and @jolt == bump.size * @bird.speed / 100
    }
  }

  // He leaves from the saddle, at the speed with which it was carrying him over the ground.
  claim if before.is_seated() and not @is_seated() {
    @jockey is :flying(flight)
      and flight.place == @bird.saddle()
      and flight.velocity.x == @bird.place.x - before.bird.place.x
      and flight.velocity.y == @bird.place.y - before.bird.place.y
  }

  // He keeps that speed for as long as he flies, though an awning may turn him.
  claim if before.jockey is :flying(earlier) and @jockey is :flying(later) {
    later.place.x - earlier.place.x == earlier.velocity.x
      and (later.place.y - earlier.place.y).abs() == earlier.velocity.y.abs()
      and later.velocity.x == earlier.velocity.x
      and later.velocity.y.abs() == earlier.velocity.y.abs()
  }

  // His flight ends only at the saddle, on the ground or against something, and then he stays put.
  claim if before.jockey is :flying(flight) {
    next = flight.after_tick(course)
    @stopped_by == course.obstacle(flight.place, next.place) and match @jockey {
      :flying(later) => later == next and next.place.z > 0 and @stopped_by is none
      :seated => @stopped_by is none
      :down(place) if @stopped_by is none => next.place.z <= 0
        and place == Point { ..next.place, z: 0 }
      :down(place) => place == flight.place
    }
  }

  claim if before.jockey is :down(_) {
    @jockey == before.jockey and @stopped_by == before.stopped_by
  }

  // A descent is recorded just when he falls to the saddle's height or is stopped above it. It has
  // that tick, and the places where he and the saddle were.
  claim if before.jockey is :flying(flight)
      and flight.place.z > saddle_height
      and (@stopped_by is not none or flight.after_tick(course).place.z <= saddle_height) {
    @last_descent is some(descent)
      and descent.tick == @tick
      and descent.saddle == @bird.saddle()
      and descent.jockey
        == if @stopped_by is none { flight.after_tick(course).place } else { flight.place }
  } else {
    @last_descent == before.last_descent
  }

  // He remounts only by falling onto the saddle from above it, with no obstacle in the way.
  claim if not before.is_seated() and @is_seated() {
    before.jockey is :flying(flight)
      and flight.place.z > saddle_height
      and flight.after_tick(course).place.z <= saddle_height
      and is_within_reach(flight.place, flight.velocity, @bird.place)
      and course.obstacle(flight.place, @bird.saddle()) is none
  }

  // A fair landing is never refused, unless something stands in its way.
  claim if before.jockey is :flying(flight) and flight.place.z > saddle_height {
    next = flight.after_tick(course).place
    is_clear = course.obstacle(flight.place, next) is none
      and course.obstacle(flight.place, @bird.saddle()) is none
    if is_clear
        and next.z <= saddle_height
        and is_within_reach(flight.place, flight.velocity, @bird.place) {
      @is_seated()
    }
  }

  claim @has_remounted == (before.has_remounted or (not before.is_seated() and @is_seated()))

  // A race counts just when the bird carries a jockey who has remounted over the line.
  claim if before.finish != :ahead {
    @finish == before.finish
  } else {
    (@finish == :counted)
      == (before.bird.place.x < finish_line <= @bird.place.x
        and before.has_remounted
        and before.is_seated()
        and @is_seated())
  }

  // However he travels, and in either direction, he never gets past a fence except over its top.
  claim every fence in course.fences {
    has_changed_sides = (before.jockey_place().x < fence.x) != (@jockey_place().x < fence.x)
    if has_changed_sides { @jockey_place().z > fence.height }
  }

  was_back_in_saddle = @is_seated() and @has_remounted
  start = @bird.place
  @tick += 1
  @jolt = 0
  match copy @jockey {
    :seated => @ride(course)
    :flying(flight) => {
      @run_alone(course)
      @fly(flight, course)
    }
    :down(_) => @run_alone(course)
  }

  if @finish == :ahead and crosses(start, @bird.place, finish_line) {
    @finish = if was_back_in_saddle and @is_seated() { :counted } else { :void }
  }
}

pub fn Race.after_step(self, course: Course) -> Race {
  var next = self
  next.step(course)
  next
}

// Whether one more tick of flight brings the jockey within 18 mm of the saddle's center. The number
// is written out, so that `saddle_reach` is checked against it.
spec fn is_within_reach(place: Point, velocity: Point, saddle: Point) -> Bool {
  along = place.x + velocity.x - saddle.x
  across = place.y + velocity.y - saddle.y
  along * along + across * across <= 18_000 * 18_000
}

fn Race.ride(edit self, course: Course) {
  next = @bird.after_stride(course.footing(@bird.place), true)
  @stopped_by = course.obstacle(@bird.saddle(), next.saddle())
  if @stopped_by is not none {
    @bird = @bird.halted()
    return
  }

  @jolt = course.bump_size(@bird.place, next.place) * next.speed / 100
  @bird = next
  if @jolt > 10 * @grip {
    velocity = Point { ..@bird.velocity(), z: lift(@jolt, @grip) }
    @jockey = :flying(Flight { place: @bird.saddle(), velocity })
  }
}

// How fast a jolt tosses the jockey upward. Some of it is spent in breaking his grip.
fn lift(jolt: Int, grip: Grip) -> Int { 1200 + 24 * jolt - 150 * grip }

fn Race.run_alone(edit self, course: Course) {
  @bird = @bird.after_stride(course.footing(@bird.place), false)
}

fn Race.fly(edit self, flight: Flight, course: Course) {
  next = flight.after_tick(course)
  saddle = @bird.saddle()
  was_above_saddle = flight.place.z > saddle_height

  @stopped_by = course.obstacle(flight.place, next.place)
  if @stopped_by is not none {
    @jockey = :down(flight.place)
    if was_above_saddle {
      @last_descent = Descent { tick: @tick, jockey: flight.place, saddle }
    }

    return
  }

  @jockey = if next.place.z > 0 { :flying(next) } else { :down(Point { ..next.place, z: 0 }) }
  if was_above_saddle and next.place.z <= saddle_height {
    // A saddle that's within reach is no use to him if it's behind a fence, or buried in hay.
    is_in_reach = next.place.is_near(saddle, saddle_reach)
    blocked_by = if is_in_reach { course.obstacle(flight.place, saddle) } else { none }
    @last_descent = Descent { tick: @tick, jockey: next.place, saddle, blocked_by }
    if is_in_reach and blocked_by is none {
      @jockey = :seated
      @has_remounted = true
    }
  }
}
