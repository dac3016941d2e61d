// How the two figures stand at any moment of a film.
import math { pi, tau }
import ../course { Course }
import ../film { Film }
import ../playback
import ../race { Race }
import ../space { Point, mm }
import ./figures
import ./ink { Spot, millimeters }

pub data Pose {
  race: Race,
  bird_place: Point,
  jockey_place: Point,
  // How far a bump has lifted the bird off the track.
  hop: F64,
  ostrich: figures.Ostrich,
  jockey: figures.Jockey,
}

pub fn Pose.new(course: Course, film: Film, time: F64) -> Pose {
  tick = playback.tick_at(film, time)
  (race, next) = (film.frames[tick], film.frames[playback.tick_at(film, time + 1.0)])
  bird_place = between(race.bird.place, next.bird.place, time.floor_mod(1.0))
  Pose {
    race,
    bird_place,
    jockey_place: between(race.jockey_place(), next.jockey_place(), time.floor_mod(1.0)),
    hop: hop(film, time),
    ostrich: figures.Ostrich {
      stride: millimeters(bird_place.x) / 14.0,
      swing: min(F64(race.bird.speed) / 1500.0, 1.0),
      key_angle: F64(race.bird.spring) / 9.0,
      head: head(course, bird_place),
    },
    jockey: jockey(film, time),
  }
}

fn between(from: Point, to: Point, share: F64) -> Point {
  move = to.minus(from)
  part = (share * 100.0).to_int_clamped(0, 100)
  from.plus(Point { x: move.x * part / 100, y: move.y * part / 100, z: move.z * part / 100 })
}

fn hop(film: Film, time: F64) -> F64 {
  first = playback.tick_at(film, time - 10.0)
  recent = film.frames[first..playback.tick_at(film, time) + 1]
  jolted = recent.last_where(race => race.jolt > 0) else return 0.0
  7.0 * (pi * min((time - F64(jolted.tick)) / 10.0, 1.0)).sin()
}

// The bird ducks for a fence, and cranes its neck to see out of a haystack.
fn head(course: Course, place: Point) -> Spot {
  (x, upright) = figures.upright_head
  var y = upright
  for stack in course.haystacks {
    ahead = Point { ..place, x: place.x + 35 * mm }
    gap = F64(ahead.squared_gap(stack.center)).sqrt() / F64(stack.radius)
    y = min(y, upright - (millimeters(stack.height) - 78.0) * ink.ease(2.0 - 1.5 * gap))
  }

  duck = course.fences.map(fence => ducking(millimeters(fence.x - place.x))).max() else 0.0
  (ink.blend(x, figures.ducked_head.0, duck), ink.blend(y, figures.ducked_head.1, duck))
}

fn ducking(fence_ahead: F64) -> F64 {
  min(ink.ease((125.0 - fence_ahead) / 50.0), ink.ease((fence_ahead + 40.0) / 45.0))
}

fn jockey(film: Film, time: F64) -> figures.Jockey {
  race = film.frames[playback.tick_at(film, time)]
  match (race.jockey, race.stopped_by) {
    (:seated, none) => figures.Jockey { turn: 0.07 * (millimeters(race.bird.place.x) / 7.0).sin() }
    (:seated, some(_)) => figures.Jockey { turn: -0.7, sprawl: 0.8 }
    (:flying(_), _) => somersault(film, time)
    (:down(_), none) => figures.Jockey { turn: -1.5, sprawl: 1.0 }
    (:down(_), some(:haystack)) => figures.Jockey { turn: 2.4, sprawl: 1.0 }
    (:down(_), some(_)) => figures.Jockey { turn: 1.3, sprawl: 1.0 }
  }
}

// He turns over once in each flight, and is upright and hopeful by the end of it.
fn somersault(film: Film, time: F64) -> figures.Jockey {
  tick = playback.tick_at(film, time)
  start =
    film.frames[..tick].find_last_where(race => race.is_seated()) else panic("he starts seated")
  ticks_left = film.frames[tick..].find_where(race => not race.is_flying())
    else panic("no race ends with him in the air")
  share = (time - F64(start)) / F64(tick + ticks_left - start)
  figures.Jockey {
    turn: tau * ink.ease(share * 1.15),
    sprawl: min(ink.ease(share * 8.0), ink.ease((1.0 - share) * 6.0)),
  }
}
