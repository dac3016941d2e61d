// The rosettes that this browser has won in the eight events.
import storage
import ./card
import ./rosettes { Award, Cabinet, Rosette }

live saved = storage.slot("ostrich-rosettes", Cabinet {})

pub live tally = card.numbers.sum(number => won_in(number).size)

pub fn won_in(number: Int) -> List<Rosette> {
  Rosette.all.filter(rosette => @saved.value.has(number, rosette))
}

pub fn add(number: card.Number, won: [Rosette]) {
  for rosette in won {
    award = Award { event: number, rosette }
    @saved.change(it => it.add(award))
  }
}
