import ./card
import ./plan { Plan }

fn kinds(event: card.Number, clicks: Int, heading: Int, grip: Int) -> List<Kind> {
  fixture = card.fixture(event)
  of(Film(fixture.course, Plan { clicks, heading, grip }), fixture.ring).map(cue => cue.kind)
}

expect kinds(1, 20, 0, 6) == [:thrown, :flopped]
expect kinds(1, 17, 0, 14) == [:thrown, :crashed]
expect kinds(1, 18, 0, 20) == [:held, :crashed]
expect kinds(1, 17, -4, 9).has(:ringed)
expect kinds(2, 18, 0, 10) == [:held, :thrown, :remounted, :won]
expect kinds(4, 17, -3, 12) == [:thrown, :bounced, :remounted, :won]
expect kinds(5, 18, -1, 11) == [:thrown, :remounted, :thrown, :remounted, :won]
