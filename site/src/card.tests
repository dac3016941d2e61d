import ./every_race { entries, first_to_break }
import ./film { Film }

pub fn tip_for(event: Fixture) -> Plan { event.tip else panic("every event has a tip") }

test "the stable lad's tip counts in every event" {
  for event in fixtures { expect Film(event.course, tip_for(event)).counts() }
}

// These times come from the model in model.tests.
test "each event's tip crosses the line in the tick that the model gives" {
  expect fixtures.map(event => Film(event.course, tip_for(event)).finish_tick() else 0)
    == [379, 397, 413, 364, 380, 500, 418, 315]
}

// Moving anything on a course makes its event easier or harder, which should be on purpose.
test "each event has as many winning plans as it was laid out to have" {
  set_time_limit(120s)
  winners = entries().filter(it => it.film().counts())
  expect numbers.map(number => winners.count(it => it.event == number))
    == [395, 110, 55, 34, 60, 25, 13, 23]
}

test "every race is over within ten seconds, with the jockey out of the air" {
  set_time_limit(120s)
  expect first_to_break(it => {
    film = it.film()
    film.last_tick() < 1000 and not film.ending().is_flying()
  }) == none
}

test "nobody can finish without flying" {
  set_time_limit(120s)
  expect first_to_break(it => {
    film = it.film()
    film.finish_tick() is none or film.frames.any(race => race.is_flying())
  }) == none
}
