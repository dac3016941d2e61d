// What the player has chosen.
import json { Json }
import storage
import widgets/toasts
import ./address { Arrival }
import ./card { Fixture }
import ./forecast { Forecast }
import ./invitation { Invitation }
import ./plan { Dial, Plan }
import ./projector
import ./sound
import ./venue { Venue }
import ./workshop

// This clears the first fence, and misses the saddle by a little.
const first_plan = Plan { clicks: 20, heading: 0, grip: 6 }

data Shelf { plans: Map<Int, Plan> = Map() }
Shelf is Json

// These numbers are saved. The guests share one, since a tab keeps only its last.
table shelf_key(place: Venue) -> Int {
  :event(number) => number
  :workshop => card.count + 1
  :guest(_) => card.count + 2
}

// How the dials were last set in each event, for as long as this tab is open.
live shelf = storage.slot("ostrich-plans", Shelf {}, area: :session, on.outside_change: reopen())

var arrival = address.arrival()

pub var venue = @arrival.venue
pub var chosen = opening_dials(@arrival)

// The last course that this tab was sent, which stays on the card while the player is elsewhere.
// It's kept as its link, so that it's checked again as it's read.
live guest_link = storage.slot(
  "ostrich-guest",
  "",
  area: :session,
  shows_notice: false,
  on.outside_change: reopen(),
)

pub live guest: Invitation? = match (@venue, invitation.read(@guest_link.value)) {
  (:guest(sent), _) | (_, :accepted(sent, _)) => sent
  else => none
}

pub live fixture = match @venue {
  :event(number) => card.fixture(number)
  :workshop => Fixture {
    title: "Workshop",
    caption: "Drag the pieces, or move the chosen one with the arrow keys.",
    course: workshop.draft.layout.course(),
    ring: workshop.draft.layout.ring(),
    tip: workshop.finding?.tip,
  }
  :guest(sent) => Fixture {
    title: sent.title,
    caption: "A guest event. It can be won, but its rosettes aren't kept.",
    course: sent.layout.course(),
    ring: sent.layout.ring(),
    tip: sent.tip,
  }
}

pub live outlook = Forecast(@fixture.course, @chosen)

// The dials on show are always the ones that the tab has kept for this event, so nothing is lost
// however the page is left.
tested claim @chosen == (@shelf.value.plans.get(shelf_key(@venue)) else first_plan)

tested claim if @venue is :guest(sent) {
  invitation.read(@guest_link.value) == :accepted(sent, dials: none)
}

task greet {
  keep_dials()
  if @arrival.is_refused {
    toasts.show(
      "That link can't be opened. It's damaged, or its course isn't one that the stewards would pass.",
      kind: :error,
      duration: 0s,
    )
  }
}

fn kept_dials(place: Venue) -> Plan { @shelf.value.plans.get(shelf_key(place)) else first_plan }

// A friend's link starts afresh, since the dials that are kept may be another course's.
fn opening_dials(asked: Arrival) -> Plan {
  asked.dials else if asked.venue is :guest(_) { first_plan } else { kept_dials(asked.venue) }
}

// The guests share one place on the shelf, so the course is kept whenever its dials are.
fn keep_dials() {
  if @venue is :guest(sent) { @guest_link.set(Str(sent.link(none)).trim_prefix("?")) }
  (number, dials) = (shelf_key(@venue), copy @chosen)
  if dials != kept_dials(@venue) { @shelf.change(it => it.plans[number] = dials) }
}

// Back can bring this page out of the browser's cache, after others in the tab have set dials.
fn reopen() {
  dials = opening_dials(address.arrival())
  if dials != @chosen { projector.forget_last_try() }
  @chosen = dials
  keep_dials()
}

// A race that hasn't reached the line is called off.
pub fn enter(next: Venue) {
  if next != @venue { projector.forget_last_try() }
  @chosen = kept_dials(next)
  @venue = next
  projector.return_to_start()
  address.show(@venue, @chosen)
}

// Nothing can be turned once the bird has been let go, least of all its key.
pub fn turn(dial: Dial, setting: Int) {
  if projector.is_racing { return }
  turned = @chosen.turned(dial, setting)
  if turned != @chosen { sound.click(turned.setting(dial)) }
  @chosen = turned
  projector.return_to_start()
  keep_dials()
  update_address()
}

// Browsers refuse a flood of new addresses, so this waits for the dials to rest.
action update_address() {
  restart if running

  await sleep(300ms)
  address.show(@venue, @chosen)
}

pub fn nudge(dial: Dial, amount: Int) { turn(dial, @chosen.setting(dial) + amount) }
