// Where a race is run.
import ./card
import ./invitation { Invitation }

pub type Venue = event(card.Number) | workshop | guest(Invitation)
