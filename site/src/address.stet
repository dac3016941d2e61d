// The page's address holds the event and the plan, so that a race can be reloaded or sent on.
import router
import ./card
import ./plan { Dial, Plan }
import ./venue { Venue }
import ./invitation

// What an address asks for. A link that's refused asks for nothing, not even its dials.
pub data Arrival { venue: Venue = :event(1), dials: Plan? = none, is_refused: Bool = false }

pub fn arrival() -> Arrival {
  match invitation.read(router.url.cut('#').0.cut('?').1 else "") {
    :no_course => Arrival { venue: venue() else :event(1), dials: plan() }
    :accepted(sent, dials) => Arrival { venue: :guest(sent), dials }
    :refused => Arrival { is_refused: true }
  }
}

fn venue() -> Venue? {
  event = try router.query("event")
  if event == "workshop" { return :workshop }
  :event(try card.Number.of(try event.to_int()))
}

fn plan() -> Plan? {
  Plan.read(Dial.all.filter_map(dial => router.query(dial.name)))
}

// The Workshop's address doesn't hold its course, which may be one that can't be won.
pub fn show(shown: Venue, dials: Plan) {
  event = match shown {
    :event(number) => "{number}"
    :workshop => "workshop"
    :guest(sent) => return router.replace(sent.link(dials))
  }

  router.replace("?event={event}&clicks={dials.clicks}&heading={dials.heading}&grip={dials.grip}")
}
