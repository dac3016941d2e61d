import ./every_race { first_to_break }
import ./film { Film }

test "the stable lad's tip counts in every event" {
  for event in fixtures { expect Film(event.course, event.tip).counts() }
}

// These times come from a separate model of the rules, which was written in C to lay out the
// courses.
test "the tips finish when they should" {
  expect fixtures.map(event => Film(event.course, event.tip).finish_tick() else 0)
    == [379, 397, 413, 364, 380, 500, 418, 315]
}

test "every race is over within ten seconds, with the jockey out of the air" {
  set_time_limit(120s)
  expect first_to_break(it => {
    film = it.film()
    film.last_tick() < 1000 and not film.ending().is_flying()
  }) == none
}

test "nobody can finish without flying" {
  set_time_limit(120s)
  expect first_to_break(it => {
    film = it.film()
    film.finish_tick() is none or film.frames.any(race => race.is_flying())
  }) == none
}
