// What the player has chosen, and how far the race has got.
import ./card
import ./forecast { Forecast }
import ./plan { Dial, Plan }

// This clears the first fence, and misses the saddle by a little.
const first_plan = Plan { clicks: 20, heading: 0, grip: 6 }

pub var event: card.Number = 1
pub var chosen = first_plan

pub live fixture = card.fixture(@event)
pub live outlook = Forecast(@fixture.course, @chosen)

pub fn enter(number: card.Number) { @event = number }

pub fn turn(dial: Dial, setting: Int) { @chosen = @chosen.turned(dial, setting) }

pub fn nudge(dial: Dial, amount: Int) { turn(dial, @chosen.setting(dial) + amount) }
