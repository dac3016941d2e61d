// The page's address holds the event and the plan, so that a race can be reloaded or sent on.
import router
import ./card
import ./plan { Clicks, Grip, Heading, Plan }
import ./venue { Venue }

pub fn venue() -> Venue? {
  if router.query("event") == "workshop" { return :workshop }
  :event(try card.Number.of(try number("event")))
}

// An address that anyone could have typed gives a plan only if all three dials are in range.
pub fn plan() -> Plan? {
  Plan {
    clicks: try Clicks.of(try number("clicks")),
    heading: try Heading.of(try number("heading")),
    grip: try Grip.of(try number("grip")),
  }
}

fn number(name: Str) -> Int? { (try router.query(name)).to_int() }

// The Workshop's address doesn't hold its course, which may be one that can't be won.
pub fn show(shown: Venue, dials: Plan) {
  event = match shown {
    :event(number) => "{number}"
    :workshop => "workshop"
  }

  router.replace("?event={event}&clicks={dials.clicks}&heading={dials.heading}&grip={dials.grip}")
}
