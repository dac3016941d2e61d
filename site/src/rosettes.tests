import ./card
import ./every_race { entries, first_to_break }
import ./model
import ./plan { Plan }

fn prizes(event: card.Number, clicks: Int, heading: Int, grip: Int) -> List<Rosette> {
  fixture = card.fixture(event)
  earned(Film(fixture.course, Plan { clicks, heading, grip }), fixture.ring)
}

test "every rosette in every event can be won" {
  plans = [
    (1, 17, -4, 9), (2, 19, -1, 9), (3, 17, 5, 3), (4, 16, -1, 9), (5, 18, 1, 9), (6, 17, 3, 9),
    (7, 17, 12, 8),
  ]
  for (event, clicks, heading, grip) in plans {
    expect prizes(event, clicks, heading, grip) == [:reunion, :bullseye, :ring]
  }

  // The last event takes two races.
  expect prizes(8, 20, -12, 5).has(:bullseye) and prizes(8, 19, -11, 1).has(:ring)
}

// Moving a ring makes it easier or harder to grab, which should be on purpose. The second figure
// adds up the times at which he's within its reach, so that a move of a few millimeters shows.
test "each ring is grabbed by as many winning plans as it was hung to be" {
  set_time_limit(120s)
  winners = entries().filter(it => it.film().counts())
  expect card.numbers.map(number => {
    ring = card.fixture(number).ring
    ticks = winners
      .filter(it => it.event == number)
      .map(it => it.film().frames.filter(race => can_grab(race.jockey_place(), ring)))
      .map(near => near.sum(race => race.tick))

    (ticks.count(total => total > 0), ticks.sum())
  })
    == [
      (39, 31957), (11, 13368), (6, 6320), (4, 4265), (6, 10221), (3, 17184), (4, 4630), (3, 3138),
    ]
}

test "the stable lad's tips leave the ring and the bullseye to the player" {
  for fixture in card.fixtures {
    expect earned(Film(fixture.course, card.tip_for(fixture)), fixture.ring) == [:reunion]
  }
}

test "a ring that's grabbed in a race that doesn't count wins nothing" {
  fixture = card.fixture(1)
  film = Film(fixture.course, Plan { clicks: 17, heading: 0, grip: 9 })
  expect ring_tick(film, fixture.ring) is not none and earned(film, fixture.ring).is_empty()
}

test "the ring can be grabbed from 20 mm in any direction, and no further" {
  ring = Point { x: 500 * mm, y: -15 * mm, z: 190 * mm }
  edge = each(
    Point { x: 20_000 },
    Point { y: -20_000 },
    Point { z: 20_000 },
    Point { x: -12_000, z: -16_000 },
  )
  beyond = Point { x: edge.x * 1001 / 1000, y: edge.y * 1001 / 1000, z: edge.z * 1001 / 1000 }
  expect can_grab(ring.plus(edge), ring) and not can_grab(ring.plus(beyond), ring)
}

test "every race wins the rosettes that the model's does" {
  set_time_limit(120s)
  expect first_to_break(it => {
    ring = card.fixture(it.event).ring
    earned(it.film(), ring) == model.deserved(it.course(), ring, it.plan)
  }) == none
}
