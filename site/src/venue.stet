// Where a race is run.
import ./card
import ./invitation { Invitation }

pub type Venue = event(card.Number) | workshop | guest(Invitation)

// The made courses are numbered on from the events, for their dials and their skies.
pub table Venue.number(self) -> Int {
  :event(number) => number
  :workshop      => card.count + 1
  :guest(_)      => card.count + 2
}
