import ./card
import ./every_race { Entry, first_to_break }
import ./model
import ./rosettes

fn forecast(event: card.Number, clicks: Int, heading: Int, grip: Int) -> Forecast {
  Forecast(card.fixture(event).course, Plan { clicks, heading, grip })
}

test "the summary says which jolts he holds, and which throws him" {
  expect forecast(2, 18, 0, 8).summary() == "A jolt of 8.2 throws him."
  expect forecast(2, 18, 0, 9).summary() == "He holds 8.2, and 14.9 throws him."
  expect forecast(2, 18, 0, 16).summary() == "He holds 8.2 and 14.9, and stays on."
  expect forecast(7, 18, 0, 1).summary() == "He meets no bump."
}

test "only the first of two flights is given away" {
  twice = forecast(5, 18, -1, 11)
  expect twice.jolts.size == 1 and twice.flight.all(place => place.x < 670_000)
}

test "a collision is marked, whether he's flying or riding" {
  expect forecast(2, 18, 0, 10).collision is none
  expect forecast(2, 18, 0, 16).collision is some(place) and 585_000 < place.x < 590_000
  expect forecast(2, 18, 0, 14).collision is some(place) and place.z > 100_000
}

fn matches_model(race: Entry) -> Bool {
  chalk = Forecast(race.course(), race.plan)
  stills = model.run(race.course(), race.plan).stills

  // The chalk ends when he's back down at the saddle's height, or has been stopped.
  thrown = stills.find_where(still => still.seat == :flying) else stills.size - 1
  aloft = stills[thrown + 1..].find_where(
    still => still.seat != :flying or still.jockey.z <= 60_000
  ) else 0
  chalked = stills[..thrown + 1 + aloft]
  flight = chalked.filter(still => still.seat == :flying).map(still => still.jockey)
  jolts = chalked.filter(still => still.jolt > 0).map(still => Jolt {
    place: still.bird,
    strength: still.jolt,
    throws_him: still.jolt > 10 * race.plan.grip,
  })

  chalk.flight == flight and chalk.jolts == jolts
}

test "every forecast has the model's jolts and first flight" {
  set_time_limit(120s)
  expect first_to_break(matches_model) == none
}

test "the route is chalked as far as the finish, however little the spring is wound" {
  end = forecast(1, 1, each(-15, 0, 15), 6).route.last() else panic("there's no route")
  expect 1_295_000 < end.x <= 1_300_000
}

// Its caption says so.
test "no chalked flight reaches event 5's ring" {
  set_time_limit(120s)
  ring = card.fixture(5).ring
  expect first_to_break(it => {
    it.event != 5
      or not Forecast(it.course(), it.plan).flight.any(place => rosettes.can_grab(place, ring))
  }) == none
}
