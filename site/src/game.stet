// What the player has chosen, and how far the race has got.
import ./card

pub var event: card.Number = 1

pub live fixture = card.fixture(@event)

pub fn enter(number: card.Number) { @event = number }
