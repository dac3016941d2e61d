import ./card
import ./every_race { first_to_break }
import ./model
import ./plan { Plan }

fn finding(event: card.Number, clicks: Int, heading: Int, grip: Int) -> Text {
  Report(Film(card.fixture(event).course, Plan { clicks, heading, grip })).finding
}

// The distances come from the model in model.tests.
test "each way for a race to end is reported with its distances" {
  expect finding(1, 18, 0, 6) == "He landed 8 mm ahead of the saddle's center, with 417 mm to go."
  expect finding(1, 20, 0, 6)
    == "He came down 29 mm behind the saddle's center, and can reach only 18 mm."
  expect finding(1, 17, 0, 10)
    == "He came down 30 mm ahead of the saddle's center, and can reach only 18 mm."
  expect finding(1, 18, 15, 3)
    == "He came down 327 mm behind and left of the saddle's center, and can reach only 18 mm."
  expect finding(1, 18, -15, 3)
    == "He came down 327 mm behind and right of the saddle's center, and can reach only 18 mm."
  expect finding(7, 16, 11, 6) == "He landed 16 mm right of the saddle's center, with 215 mm to go."
  expect finding(1, 17, 0, 14) == "He flew into a haystack."
  expect finding(1, 18, 0, 20) == "He was in the saddle when they met a fence."
  expect finding(1, 16, 4, 1)
    == "He landed 5 mm ahead of the saddle's center, but they stopped 2 mm short of the line."
  expect finding(1, 4, 0, 20)
    == "They stopped 1068 mm short of the line, and he never left the saddle."
  expect finding(6, 17, -15, 8)
    == "He landed 7 mm behind the saddle's center, but 29 mm past the line."
}

test "a saddle that's within reach but buried in hay isn't reported as out of reach" {
  expect finding(1, 10, -4, 1)
    == "He came down 16 mm ahead of the saddle's center, but a haystack was in the way."
}

fn agrees_with_race(film: Film) -> Bool {
  outcome = verdict.outcome(film)
  if (outcome is :counts(_)) != film.counts() { return false }
  descent = outcome.descent() else return true
  if outcome is :blocked(_, _) {
    return verdict.gap(descent) <= 18 and not film.ending().is_seated()
  }

  (verdict.gap(descent) <= 18) == film.ending().is_seated()
}

test "the report never disagrees with the race" {
  set_time_limit(120s)
  expect first_to_break(it => agrees_with_race(it.film())) == none
}

fn numbers_in(text: Str) -> List<Int> {
  text.replace(".", "").words().list().filter_map(word => word.to_int())
}

// A time's digits are its ticks.
fn headline_and_numbers(it: model.Figures) -> (Text, List<Int>) {
  gap = it.gap else 0
  match (it.fate, it.finish_tick) {
    (:caught, some(tick)) if it.counts => ("Together again!", [gap, it.to_go, tick])
    (:caught, some(_)) => ("Reunited, too late", [gap, it.to_go])
    (:caught, none) => ("The spring ran out", [gap, it.shortfall])
    (:never_thrown, _) => ("The spring ran out", [it.shortfall])
    (:missed, _) => ("They finish separately", [gap, 18])
    (:blocked, _) => ("They finish separately", [gap])
    (:struck, _) => ("They finish separately", [])
    (:wedged, _) => ("Too tall!", [])
  }
}

test "every report has the model's ending, distances and time" {
  set_time_limit(120s)
  expect first_to_break(it => {
    words = Report(it.film())
    (words.headline, numbers_in("{words.finding} {words.advice}"))
      == headline_and_numbers(model.figures(it))
  }) == none
}
