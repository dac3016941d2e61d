// Where a race is run.
import ./card

pub type Venue = event(card.Number) | workshop | guest
