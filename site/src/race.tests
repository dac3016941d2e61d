import ./course { Awning, Bump, Fence, Haystack, half_width }

fn bump(x: Int, size: Int) -> Bump {
  Bump { x: x * mm, right: -half_width, left: half_width, size }
}

fn run_until(course: Course, plan: Plan, is_done: fn(Race) -> Bool) -> Race {
  var race = Race(plan)
  while not race.is_over() and not is_done(race) { race.step(course) }
  race
}

fn run(course: Course, plan: Plan) -> Race { run_until(course, plan, _ => false) }

const usual = Plan { clicks: 18, heading: 0, grip: 8 }
const one_bump = Course { bumps: [bump(200, 4)] }

test "a jolt that equals the grip is held, and one that exceeds it isn't" {
  // With 18 clicks the bird meets this bump at about 4,000 µm a tick, so its size of 1 makes 4.0.
  course = Course { bumps: [bump(245, 1)] }
  held = run_until(course, Plan { clicks: 18, heading: 0, grip: 4 }, race => race.jolt > 0)
  expect held.jolt == 40 and held.is_seated()
  thrown = run_until(course, Plan { clicks: 18, heading: 0, grip: 3 }, race => race.jolt > 0)
  expect thrown.jolt == 40 and thrown.is_flying()
}

test "once he's off, the bird speeds up and he doesn't" {
  var race = run_until(one_bump, usual, it => it.is_flying())
  (speed, start) = (race.bird.speed, race.jockey_place().x)
  for _ in 0..30 { race.step(one_bump) }
  expect race.bird.speed > speed * 5 / 4
  expect race.jockey_place().x == start + 30 * speed
}

test "a tighter grip makes for a shorter flight" {
  loose = run(one_bump, Plan { ..usual, grip: 2 }).jockey_place()
  tight = run(one_bump, Plan { ..usual, grip: 12 }).jockey_place()
  expect loose.z == 0 and tight.z == 0 and tight.x < loose.x - 100 * mm
}

test "a jockey who never came off hasn't raced" {
  race = run(Course {}, Plan { ..usual, clicks: 24 })
  expect race.is_seated() and race.finish == :void
}

test "a fence stops a mounted bird, and lets a riderless one through" {
  fences = [Fence { x: 400 * mm, height: 900 * mm }]
  mounted = run(Course { fences }, usual)
  expect mounted.is_seated() and mounted.stopped_by == some(:fence)
  expect 395 * mm < mounted.bird.place.x < 400 * mm

  parted = run(Course { ..one_bump, fences }, usual)
  expect parted.jockey is :down(_) and parted.stopped_by == some(:fence)
  expect parted.jockey_place().x < 400 * mm and parted.finish == :void
}

const with_hay = Course {
  ..one_bump,
  haystacks: [Haystack { center: Point { x: 570 * mm }, radius: 80 * mm, height: 110 * mm }],
}

test "hay holds the bird back, so that he drops into the saddle and the race counts" {
  expect not run(one_bump, usual).has_remounted
  race = run(with_hay, usual)
  expect race.has_remounted and race.finish == :counted
}

test "he can't reach through a fence for the saddle" {
  plan = Plan { clicks: 20, heading: 0, grip: 10 }
  landed = run_until(with_hay, plan, it => it.has_remounted)
  descent = landed.last_descent else panic("he never came down")
  expect descent.saddle.x > descent.jockey.x

  fences = [Fence { x: descent.saddle.x, height: 100 * mm }]
  expect not run(Course { ..with_hay, fences }, plan).has_remounted
}

test "he can't reach back for the saddle through a fence that he has just cleared" {
  plan = Plan { clicks: 5, heading: 0, grip: 1 }
  open = Course { bumps: [bump(50, 6)] }
  descent = run(open, plan).last_descent else panic("he never came down")
  expect run(open, plan).has_remounted and descent.saddle.x < 396 * mm < descent.jockey.x

  race = run(Course { ..open, fences: [Fence { x: 396 * mm, height: 80 * mm }] }, plan)
  expect not race.has_remounted
  expect race.last_descent == some(Descent { ..descent, blocked_by: :fence })
}

test "an awning gives back nine tenths of a fall, and a blue one turns him toward the track" {
  flat = Awning { start: 0, end: 99 * mm, right: 0, left: 99 * mm, height: 150 * mm }
  falling = Flight {
    place: Point { x: 50 * mm, y: 50 * mm, z: 151 * mm },
    velocity: Point { x: 3000, y: 700, z: -1950 },
  }

  expect falling.after_tick(Course { awnings: [flat] }).velocity
    == Point { x: 3000, y: 700, z: 1800 }
  expect falling.after_tick(Course { awnings: [Awning { ..flat, is_blue: true }] }).velocity
    == Point { x: 3000, y: -700, z: 1800 }
}
