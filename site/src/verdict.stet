// What a film shows: how the race ended, and how close it was.
import ./bird { saddle_height }
import ./course { Course, Obstacle, finish_line }
import ./film { Film }
import ./race { Descent, saddle_reach }
import ./space { Point, mm, ticks_per_second }

pub type Outcome =
  | counts(Descent)
  | too_late(Descent)
  | ran_down(Descent)
  | missed(Descent)
  | blocked(Descent, Obstacle)
  | struck(Obstacle)
  | wedged(Obstacle)
  | never_thrown

pub fn outcome(film: Film) -> Outcome {
  claim (result is :counts(_)) == film.counts()
  claim if result.descent() is some(descent) { film.ending().last_descent == some(descent) }

  race = film.ending()
  if race.last_descent is some(descent) {
    if film.counts() { return :counts(descent) }

    // Whatever he hits after he has fallen past the saddle is beside the point.
    is_out_of_reach = not descent.jockey.is_near(descent.saddle, saddle_reach)
    if is_out_of_reach and descent.jockey.z <= saddle_height { return :missed(descent) }
  }

  if race.stopped_by is some(obstacle) {
    return if race.is_seated() { :wedged(obstacle) } else { :struck(obstacle) }
  }

  descent = race.last_descent else return :never_thrown
  if descent.blocked_by is some(obstacle) { return :blocked(descent, obstacle) }
  if not race.is_seated() { panic("a clear landing within his reach seats him") }
  if race.finish == :void { :too_late(descent) } else { :ran_down(descent) }
}

// The moment that the photograph measures, if he came down to the saddle's height.
pub fn Outcome.descent(self) -> Descent? {
  match self {
    :counts(descent) | :too_late(descent) | :ran_down(descent) | :missed(descent) => descent
    :blocked(descent, _) => descent
    :struck(_) | :wedged(_) | :never_thrown => none
  }
}

// How far he was from the middle of the saddle, in millimeters. It's rounded up, so that a miss
// never reads as a distance that's within his reach.
pub fn gap(descent: Descent) -> Size {
  claim descent.jockey.is_near(descent.saddle, result * mm)
  claim result == 0 or not descent.jockey.is_near(descent.saddle, (result - 1) * mm)

  var reach: Size = 0
  while not descent.jockey.is_near(descent.saddle, reach * mm) { reach += 1 }
  reach
}

pub type Side = behind | ahead | left | right

pub fn side(descent: Descent) -> Side {
  offset = descent.jockey.minus(descent.saddle)
  if offset.y.abs() > offset.x.abs() {
    return if offset.y > 0 { :left } else { :right }
  }

  if offset.x > 0 { :ahead } else { :behind }
}

// Whether enough of a miss is sideways for a view from the side to understate it.
pub fn is_wide(descent: Descent) -> Bool {
  offset = descent.jockey.minus(descent.saddle)
  3 * offset.y.abs() > offset.x.abs()
}

// Whether he and the saddle were both at or past the line as he came down.
pub fn is_beyond_finish(descent: Descent) -> Bool {
  descent.jockey.x >= finish_line and descent.saddle.x >= finish_line
}

pub type Parting = rail | awning

// What first sent them different ways, if anything did, in the flight that ended in this descent.
pub fn parting(film: Film, descent: Descent) -> Parting? {
  frames = film.frames[..descent.tick + 1]
  seated = frames[..descent.tick].find_last_where(race => race.is_seated())
    else panic("every flight starts from the saddle")
  aloft = frames[seated + 1..]
  for i in 1..aloft.size {
    (before, now) = (aloft[i - 1], aloft[i])
    if now.bird.direction != before.bird.direction { return :rail }
    if before.jockey is :flying(earlier) and now.jockey is :flying(later) {
      if later.velocity.y != earlier.velocity.y { return :awning }
    }
  }

  none
}

// Whether he came down, and the bird then ran over no bump for the rest of the race.
pub fn met_no_bump_after_landing(film: Film) -> Bool {
  descent = film.ending().last_descent else return false
  film.frames[descent.tick..].all(race => race.jolt == 0)
}

pub fn met_no_bump(film: Film) -> Bool { film.frames.all(race => race.jolt == 0) }

// Whether any hay or water begins nearer the start than the saddle was when he came down.
pub fn has_earlier_hay_or_water(course: Course, descent: Descent) -> Bool {
  course.haystacks.any(stack => stack.center.x - stack.radius < descent.saddle.x)
    or course.puddles.any(puddle => puddle.center.x - puddle.radius < descent.saddle.x)
}

// Whether the bird had run through any hay or water by the time that he came down.
pub fn met_hay_or_water(course: Course, film: Film, descent: Descent) -> Bool {
  film.frames[..descent.tick].any(race => course.footing(race.bird.place) != :tin)
}

// How far a place is from the finish, on either side of it, in millimeters rounded up.
pub fn from_line(place: Point) -> Int { (finish_line - place.x).abs().ceil_div(mm) }

pub fn seconds(tick: Int) -> Text {
  "{tick / ticks_per_second}.{(tick % ticks_per_second).zero_pad(2)} s"
}
