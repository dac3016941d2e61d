import ./card
import ./plan { Plan }

fn prizes(event: card.Number, clicks: Int, heading: Int, grip: Int) -> List<Rosette> {
  fixture = card.fixture(event)
  earned(Film(fixture.course, Plan { clicks, heading, grip }), fixture.ring)
}

test "every rosette in every event can be won" {
  plans = [
    (1, 17, -4, 9), (2, 19, -1, 9), (3, 17, 5, 3), (4, 16, -1, 9), (5, 18, 1, 9), (6, 17, 3, 9),
    (7, 17, 12, 8),
  ]
  for (event, clicks, heading, grip) in plans {
    expect prizes(event, clicks, heading, grip) == [:reunion, :bullseye, :ring]
  }

  // The last event takes two races.
  expect prizes(8, 20, -12, 5).has(:bullseye) and prizes(8, 19, -11, 1).has(:ring)
}

test "the stable lad's tips leave the ring and the bullseye to the player" {
  for fixture in card.fixtures {
    expect earned(Film(fixture.course, fixture.tip), fixture.ring) == [:reunion]
  }
}

test "a ring that's grabbed in a race that doesn't count wins nothing" {
  fixture = card.fixture(1)
  film = Film(fixture.course, Plan { clicks: 17, heading: 0, grip: 9 })
  expect ring_tick(film, fixture.ring) is not none and earned(film, fixture.ring).is_empty()
}
