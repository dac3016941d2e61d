// The page's address holds the event and the plan, so that a race can be reloaded or sent on.
import router
import ./card
import ./plan { Clicks, Grip, Heading, Plan }
import ./venue { Venue }
import ./invitation

// What an address asks for. A link that's refused asks for nothing, not even its dials.
pub data Arrival { venue: Venue = :event(1), dials: Plan? = none, is_refused: Bool = false }

pub fn arrival() -> Arrival {
  match invitation.read(router.url.cut('#').0.cut('?').1 else "") {
    :no_course => Arrival { venue: venue() else :event(1), dials: plan() }
    :accepted(sent, dials) => Arrival { venue: :guest(sent), dials }
    :refused => Arrival { is_refused: true }
  }
}

fn venue() -> Venue? {
  if router.query("event") == "workshop" { return :workshop }
  :event(try card.Number.of(try number("event")))
}

// An address that anyone could have typed gives a plan only if all three dials are in range.
fn plan() -> Plan? {
  Plan {
    clicks: try Clicks.of(try number("clicks")),
    heading: try Heading.of(try number("heading")),
    grip: try Grip.of(try number("grip")),
  }
}

fn number(name: Str) -> Int? { (try router.query(name)).to_int() }

// The Workshop's address doesn't hold its course, which may be one that can't be won.
pub fn show(shown: Venue, dials: Plan) {
  event = match shown {
    :event(number) => "{number}"
    :workshop => "workshop"
    :guest(sent) => return router.replace(sent.link(dials))
  }

  router.replace("?event={event}&clicks={dials.clicks}&heading={dials.heading}&grip={dials.grip}")
}
