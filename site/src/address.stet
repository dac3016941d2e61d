// The page's address holds the event and the plan, so that a race can be reloaded or sent on.
import router
import ./card
import ./dials
import ./game
import ./guest
import ./invitation { Invitation }
import ./plan { Dial, Plan }
import ./venue { Venue }

// What an address asks for. `sent` is the guest event's course. A link that's refused asks for
// nothing, not even its dials.
pub data Arrival {
  venue: Venue = :event(1),
  sent: Invitation? = none,
  dials: Plan? = none,
  is_refused: Bool = false,
}

pub fn arrival() -> Arrival {
  match invitation.read(router.url.cut('#').0.cut('?').1 else "") {
    :no_course => Arrival { venue: asked_venue() else :event(1), dials: asked_dials() }
    :accepted(sent, asked) => Arrival { venue: :guest, sent, dials: asked }
    :refused => Arrival { is_refused: true }
  }
}

fn asked_venue() -> Venue? {
  event = try router.query("event")
  if event == "workshop" { return :workshop }
  :event(try card.Number.of(try event.to_int()))
}

fn asked_dials() -> Plan? {
  Plan.read(Dial.all.filter_map(dial => router.query(dial.name)))
}

// Whether the dials have just been turned to something that the address doesn't hold.
pub var is_behind = false

// Unless it's behind, the address agrees with the dials, and it always holds the guest on show.
tested claim if not @is_behind and arrival().dials is some(held) { held == dials.plan }
tested claim if game.venue == :guest { arrival().sent == guest.last }

pub fn show() {
  router.replace(link(game.venue, dials.plan))
  @is_behind = false
}

// Browsers refuse a flood of new addresses, so this waits for the dials to rest.
pub action follow_dials() {
  restart if running

  @is_behind = asked_dials() != some(dials.plan)
  await sleep(300ms)
  show()
}

// The Workshop's address doesn't hold its course, which may be one that can't be won.
fn link(shown: Venue, set: Plan) -> Href {
  event = match shown {
    :event(number) => "{number}"
    :workshop => "workshop"
    :guest => return guest.on_show.link(set)
  }

  "?event={event}&clicks={set.clicks}&heading={set.heading}&grip={set.grip}"
}
