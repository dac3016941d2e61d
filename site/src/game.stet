// Which event the player is at, and the ways of getting there.
import widgets/toasts
import ./address { Arrival }
import ./card { Fixture }
import ./dials
import ./forecast { Forecast }
import ./guest
import ./projector
import ./venue { Venue }
import ./workshop

// `greet` sets this from the address, before anything is drawn.
pub var venue = Venue.event(1)

pub live fixture = match @venue {
  :event(number) => card.fixture(number)
  :workshop => Fixture {
    title: "Workshop",
    caption: "Drag the pieces, or move the chosen one with the arrow keys.",
    course: workshop.draft.layout.course(),
    ring: workshop.draft.layout.ring(),
    tip: workshop.finding?.tip,
  }
  :guest => Fixture {
    title: guest.on_show.title,
    caption: "A guest event. It can be won, but its rosettes aren't kept.",
    course: guest.on_show.layout.course(),
    ring: guest.on_show.layout.ring(),
    tip: guest.on_show.tip,
  }
}

pub live outlook = Forecast(@fixture.course, dials.plan)

task greet {
  asked = address.arrival()
  open(asked)
  if asked.is_refused {
    toasts.show(
      "That link can't be opened. It's damaged, or its course isn't one that the stewards would pass.",
      kind: :error,
      duration: 0s,
    )
  }
}

// Back can bring this page out of the browser's cache, after others in the tab have set dials or
// had guests. Its address is then opened again, which undoes any turn that it hadn't yet followed.
pub fn reopen() {
  if address.is_behind { projector.forget_last_try() }
  open(address.arrival())
}

fn open(asked: Arrival) {
  if asked.sent is some(sent) { guest.welcome(sent) }
  @venue = asked.venue
  dials.open_at(asked.dials)
}

// A race that hasn't reached the line is called off.
pub fn enter(next: Venue) {
  if next != @venue { projector.forget_last_try() }
  @venue = next
  projector.return_to_start()
  address.show()
}
