// There are only 119,040 races, so a test can try them all.
import ./card
import ./course { Course }
import ./film { Film }
import ./plan { Plan }

pub data Entry { event: card.Number, plan: Plan }

pub fn entry(event: card.Number, clicks: Int, heading: Int, grip: Int) -> Entry {
  Entry { event, plan: Plan { clicks, heading, grip } }
}

pub fn Entry.course(self) -> read Course { card.fixture(@event).course }

pub fn Entry.film(self) -> Film { Film(@course(), @plan) }

pub fn entries() -> List<Entry> {
  var all = List<Entry>()
  for event in card.numbers {
    for clicks in 1..=plan.max_clicks {
      for heading in -plan.max_heading..=plan.max_heading {
        for grip in 1..=plan.max_grip { all.push(entry(event, clicks, heading, grip)) }
      }
    }
  }

  all
}

// A test expects this to be none, so that its failure names the race.
pub fn first_to_break(rule: fn(Entry) -> Bool) -> Entry? {
  entries().first_where(it => not rule(it))
}

expect Set.of(entries()).size == 119_040
expect first_to_break(it => it != entry(8, 24, 15, 20)) == some(entry(8, 24, 15, 20))
