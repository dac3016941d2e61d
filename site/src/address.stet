// The page's address holds the event and the plan, so that a race can be reloaded or sent on.
import router
import ./card
import ./plan { Clicks, Grip, Heading, Plan }

pub fn event() -> card.Number? { card.Number.of(try number("event")) }

// An address that anyone could have typed gives a plan only if all three dials are in range.
pub fn plan() -> Plan? {
  Plan {
    clicks: try Clicks.of(try number("clicks")),
    heading: try Heading.of(try number("heading")),
    grip: try Grip.of(try number("grip")),
  }
}

fn number(name: Str) -> Int? { (try router.query(name)).to_int() }

pub fn show(shown: card.Number, dials: Plan) {
  router.replace("?event={shown}&clicks={dials.clicks}&heading={dials.heading}&grip={dials.grip}")
}
