import ./every_race
import ./made
import ./model

fn finding(course: Layout) -> (List<Int>, Plan?) {
  found = Inspection(course).continued(plan_count)
  (Rosette.all.map(rosette => found.winners(rosette)), found.tip)
}

fn tip(clicks: Int, heading: Int, grip: Int) -> Plan? { Plan { clicks, heading, grip } }

test "the stewards find what the owner did" {
  set_time_limit(120s)
  expect finding(layout.of_event(1)) == ([395, 79, 39], tip(17, -4, 9))
  expect finding(layout.of_event(8)) == ([23, 2, 3], tip(19, -11, 1))
  expect finding(made.with_hay_at(700)) == ([372, 76, 39], tip(18, -3, 10))
  expect finding(made.with_hay_at(none)) == ([0, 0, 0], none)
  expect finding(made.duck_pond()) == ([500, 79, 102], tip(17, 6, 10))
}

test "an inspection finds the same in batches, and is done only after the last" {
  var found = Inspection(made.duck_pond())
  for _ in 0..15 {
    expect not found.is_done()
    found = found.continued(1000)
  }

  expect found.tried == 14_880 and found == Inspection(made.duck_pond()).continued(plan_count)
}

fn models_finding(course: Layout) -> (List<Int>, Plan?) {
  plans = every_race.entries().filter(it => it.event == 1).map(it => it.plan)
  winners = plans
    .map(plan => (plan, model.deserved(course.course(), course.ring(), plan)))
    .filter(it => not it.1.is_empty())
  best = winners.min_by(((plan, won)) => (-won.size, plan.clicks, plan.grip, -plan.heading))
  (Rosette.all.map(rosette => winners.count(it => it.1.has(rosette))), best.map(it => it.0))
}

test "on other courses, they find what the model does" {
  set_time_limit(120s)
  var winnable = 0
  for seed in 1..=20 {
    found = finding(made.at_random(seed))
    expect found == models_finding(made.at_random(seed))
    if found.1 is not none { winnable += 1 }
  }

  expect 0 < winnable < 20
}
