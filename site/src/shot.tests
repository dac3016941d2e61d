import ./every_race { Entry, entry, first_to_break }
import ./model

fn lettering(event: Int, clicks: Int, heading: Int, grip: Int) -> (Text, Text?) {
  picture = Shot(entry(event, clicks, heading, grip).film())
  (picture.clock(), picture.descent.map(figure))
}

test lettering {
  // A catch, a miss, and a saddle that's buried in hay.
  1, 18, 0, 6   => ("2.27 s", some("8 mm"))
  1, 20, 0, 6   => ("2.34 s", some("29 mm"))
  1, 10, -4, 1  => ("2.27 s", some("16 mm"))
  // A miss beyond the finish.
  6, 24, -3, 10 => ("4.51 s", some("162 mm"))
  // He lands in the saddle and they then meet a fence, so the photograph is of the fence.
  3, 16, -8, 13 => ("2.21 s", none)
  // He's never thrown.
  1, 1, 0, 1    => ("1.02 s", none)
}

fn matches_model(race: Entry) -> Bool {
  (plan, figures) = (race.plan, model.figures(race))
  (clock, label) = lettering(race.event, plan.clicks, plan.heading, plan.grip)
  if clock != "{(F64(figures.photo_tick) / 100.0).to_fixed(2)} s" { return false }
  gap = figures.gap else return label is none
  label == some("{gap} mm")
}

test "every photograph has the model's time and distance" {
  set_time_limit(120s)
  expect first_to_break(matches_model) == none
}
