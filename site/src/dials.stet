// How the dials are set in each event, for as long as this tab is open.
import json { Json }
import storage
import ./address
import ./card
import ./game
import ./plan { Dial, Plan }
import ./projector
import ./sound
import ./venue { Venue }

// This clears the first fence, and misses the saddle by a little.
const first_plan = Plan { clicks: 20, heading: 0, grip: 6 }

data Shelf { plans: Map<Int, Plan> = Map() }
Shelf is Json

// These numbers are saved. The guests share one, since a tab keeps only its last.
table shelf_key(place: Venue) -> Int {
  :event(number) => number
  :workshop      => card.count + 1
  :guest         => card.count + 2
}

live shelf =
  storage.slot("ostrich-plans", Shelf {}, area: :session, on.outside_change: game.reopen())

// The dials on show are read off the shelf, so nothing is lost however the page is left.
pub live plan = @shelf.value.plans.get(shelf_key(game.venue)) else first_plan

// An address's dials win over those on the shelf. Without any, an event is as this tab left it, but
// a friend's link starts afresh, since the shelf may hold another course's.
pub fn open_at(asked: Plan?) {
  set(asked else if game.venue == :guest { first_plan } else { @plan })
}

// Nothing can be turned once the bird has been let go, least of all its key.
pub fn turn(dial: Dial, setting: Int) {
  if projector.is_racing { return }
  turned = @plan.turned(dial, setting)
  if turned != @plan { sound.click(turned.setting(dial)) }
  set(turned)
  projector.return_to_start()
  address.follow_dials()
}

pub fn nudge(dial: Dial, amount: Int) { turn(dial, @plan.setting(dial) + amount) }

fn set(changed: Plan) {
  key = shelf_key(game.venue)
  if changed != @plan { @shelf.change(it => it.plans[key] = changed) }
}
