// What the player is shown before a race. It follows the jockey as far as the end of his first
// flight, and never says where the bird will be by then, since that's the puzzle.
import ./course { Course, finish_line }
import ./film { Film }
import ./plan { Plan, max_clicks }
import ./space { Point }

// A jolt's strength is in tenths of a notch of grip.
pub data Jolt { place: Point, strength: Int, throws_him: Bool }

pub data Forecast {
  // The bird's line over the ground, however far it gets.
  route: List<Point>,
  jolts: List<Jolt>,
  flight: List<Point>,
  // Where something stops the jockey, before or during that flight.
  collision: Point?,
}

pub fn Forecast.new(course: Course, plan: Plan) -> Forecast {
  var forecast = Forecast { route: route(plan), jolts: [], flight: [], collision: none }
  for race in Film(course, plan).frames {
    if race.jolt > 0 {
      forecast.jolts.push(Jolt {
        place: race.bird.place,
        strength: race.jolt,
        throws_him: race.is_flying(),
      })
    }

    if race.stopped_by is not none { forecast.collision = race.jockey_place() }
    if race.last_descent is not none or race.stopped_by is not none { break }
    if race.is_flying() { forecast.flight.push(race.jockey_place()) }
  }

  forecast
}

fn route(plan: Plan) -> List<Point> {
  empty_track = Film(Course {}, Plan { ..plan, clicks: max_clicks })
  empty_track.frames.map(race => race.bird.place).filter(place => place.x <= finish_line)
}

pub fn Jolt.figure(self) -> Text { "{@strength / 10}.{@strength % 10}" }

pub fn Forecast.summary(self) -> Text {
  held = @jolts.filter(jolt => not jolt.throws_him).map(jolt => jolt.figure()).join(" and ")
  match @jolts.first_where(jolt => jolt.throws_him) {
    some(jolt) if held.is_empty() => "A jolt of {jolt.figure()} throws him."
    some(jolt) => "He holds {held}, and {jolt.figure()} throws him."
    none if held.is_empty() => "He meets no bump."
    none => "He holds {held}, and stays on."
  }
}
