// Where a race is run.
import ./card

pub type Venue = event(card.Number) | workshop

// The made courses are numbered on from the events, for their dials and their skies.
pub table Venue.number(self) -> Int {
  :event(number) => number
  :workshop => card.count + 1
}
