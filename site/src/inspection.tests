import ./every_race
import ./made
import ./model
import ./piece { Piece }

fn finding(course: Layout) -> (List<Int>, Plan?) {
  found = Inspection(course).continued(plan_count)
  (Rosette.all.map(rosette => found.winners(rosette)), found.tip)
}

fn tip(clicks: Int, heading: Int, grip: Int) -> Plan? { Plan { clicks, heading, grip } }

test "an inspection counts the plans that win each rosette, and its tip wins the most" {
  set_time_limit(120s)
  expect finding(layout.of_event(1)) == ([395, 79, 39], tip(17, -4, 9))
  expect finding(layout.of_event(8)) == ([23, 2, 3], tip(19, -11, 1))
  expect finding(made.with_hay_at(700)) == ([372, 76, 39], tip(18, -3, 10))
  expect finding(made.with_hay_at(none)) == ([0, 0, 0], none)
  expect finding(made.duck_pond()) == ([500, 79, 102], tip(17, 6, 10))
}

test "an inspection finds the same in batches, and is done only after the last" {
  var found = Inspection(made.duck_pond())
  for _ in 0..15 {
    expect not found.is_done()
    found = found.continued(1000)
  }

  expect found.tried == 14_880 and found == Inspection(made.duck_pond()).continued(plan_count)
}

fn models_finding(course: Layout) -> (List<Int>, Plan?) {
  plans = every_race.entries().filter(it => it.event == 1).map(it => it.plan)
  winners = plans
    .map(plan => (plan, model.deserved(course.course(), course.ring(), plan)))
    .filter(it => not it.1.is_empty())
  best = winners.min_by(((plan, won)) => (-won.size, plan.clicks, plan.grip, -plan.heading))
  (Rosette.all.map(rosette => winners.count(it => it.1.has(rosette))), best.map(it => it.0))
}

test "an inspection of a random course has the model's counts and tip" {
  set_time_limit(120s)
  var winnable = 0
  for seed in 1..=20 {
    found = finding(made.at_random(seed))
    expect found == models_finding(made.at_random(seed))
    if found.1 is not none { winnable += 1 }
  }

  expect 0 < winnable < 20
}

// This test and the next are why a flipped course is inspected afresh.
test "a flipped course's tip needn't be the old one mirrored, since ties still go to the left" {
  set_time_limit(120s)
  expect finding(made.duck_pond()).1 == tip(17, 6, 10)
  expect finding(made.duck_pond().flipped()) == ([500, 79, 102], tip(17, -5, 10))
}

// With 19 clicks, 15° and grip 14, he lands on the blue awning at the track's exact middle. It
// turns him left, whichever way he came.
test "a flipped course's counts needn't be the old ones" {
  set_time_limit(120s)
  course = made.on_bare_track([
    made.bump(510, 5),
    Piece { kind: :puddle, place: 1040, across: 30, radius: 100 },
    Piece { kind: :puddle, place: 180, radius: 100 },
    Piece {
      kind: :awning,
      place: 315,
      across: -25,
      length: 50,
      width: 50,
      height: 130,
      is_blue: true,
    },
  ])
  expect finding(course).0 == [411, 59, 0] and finding(course.flipped()).0 == [412, 59, 0]
  expect finding(course.flipped()) == models_finding(course.flipped())
}
