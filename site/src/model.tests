// A plain model of a race, from which the tests' distances and times can be worked out:
//
//     stet eval site/src/model.tests 'figures(entry(1, 18, 0, 6))'
//
// It takes the courses and some types from the game, but none of its functions or numbers, so that
// one slip can't change both. Keep it that way. Lengths are in micrometers, and times in ticks.
import ./course { Awning, Bump, Course, Fence, Haystack, Obstacle, Puddle }
import ./every_race { Entry, entry, first_to_break }
import ./film { Film }
import ./made
import ./plan { Plan }
import ./rosettes { Rosette }
import ./space { Point }

pub type Seat = riding | flying | fallen

// How things stand after a tick.
pub data Still { bird: Point, jockey: Point, seat: Seat, spring: Int, jolt: Int }

// The last thing that befell the jockey, not counting what he hit after he'd missed the saddle.
pub type Fate = never_thrown | caught | missed | blocked | struck | wedged

pub data Run {
  stills: List<Still>,
  fate: Fate = :never_thrown,
  // When he met that fate, and where he and the bird were.
  tick: Int = 0,
  jockey: Point = Point {},
  bird: Point = Point {},
  finish_tick: Int? = none,
  counts: Bool = false,
  // The first tick in which hay or water slowed the bird.
  slowed_tick: Int? = none,
}

pub fn run(course: Course, plan: Plan) -> Run {
  angle = F64(plan.heading).to_radians()
  forward = (10_000.0 * angle.cos()).round().to_int_clamped()
  var leftward = (10_000.0 * angle.sin()).round().to_int_clamped()
  var speed = 0, spring = 25 * plan.clicks, seat = Seat.riding
  var bird = Point {}, jockey = Point { z: 60_000 }, velocity = Point {}
  var record = Run { stills: [Still { bird, jockey, seat, spring, jolt: 0 }] }
  while seat == :flying or (bird.x < 1_370_000 and (spring > 0 or speed > 0)) {
    tick = record.stills.size
    was_back = seat == :riding and record.fate == :caught
    var jolt = 0, fate: Fate? = none

    is_slowed = course.haystacks.any(it => squared_gap(bird, it.center) <= it.radius.pow(2))
      or course.puddles.any(it => squared_gap(bird, it.center) <= it.radius.pow(2))
    if is_slowed and record.slowed_tick is none { record.slowed_tick = tick }

    speed = next_speed(course, bird, speed, spring, seat == :riding)
    if (bird.y + leftward * speed / 10_000).abs() > 135_000 { leftward = -leftward }
    stride = Point { x: forward * speed / 10_000, y: leftward * speed / 10_000 }
    saddle = Point { x: bird.x + stride.x, y: bird.y + stride.y, z: 60_000 }
    if seat == :riding and is_barred(course, jockey, saddle) {
      record.stills.push(Still { bird, jockey, seat, spring, jolt })
      return Run { ..record, fate: :wedged, tick, jockey, bird }
    }

    var met_at = jockey
    if seat == :riding {
      for bump in course.bumps {
        if bird.x < bump.x <= saddle.x and bump.right <= saddle.y <= bump.left {
          jolt = max(jolt, bump.size * speed / 100)
        }
      }

      jockey = saddle
      if jolt > 10 * plan.grip {
        seat = :flying
        velocity = Point { ..stride, z: 1200 + 24 * jolt - 150 * plan.grip }
      }
    } else if seat == :flying {
      next = fall(course, jockey, edit velocity)
      if is_barred(course, jockey, next) {
        seat = :fallen
        if record.fate != :missed { fate = :struck }
      } else {
        if jockey.z > 60_000 >= next.z {
          met_at = next
          fate = if squared_gap(next, saddle) > 18_000 * 18_000 {
            :missed
          } else if is_barred(course, jockey, saddle) {
            :blocked
          } else {
            :caught
          }
        }

        jockey = Point { ..next, z: max(next.z, 0) }
        if next.z <= 0 { seat = :fallen }
        if fate == some(:caught) { (seat, jockey) = (:riding, saddle) }
      }
    }

    if bird.x < 1_300_000 <= saddle.x {
      record.finish_tick = tick
      record.counts = was_back and seat == :riding
    }

    bird = Point { ..saddle, z: 0 }
    spring = max(spring - 1, 0)
    record.stills.push(Still { bird, jockey, seat, spring, jolt })
    if fate is some(met) {
      record = Run { ..record, fate: met, tick, jockey: met_at, bird }
    }
  }

  record
}

fn next_speed(course: Course, bird: Point, speed: Int, spring: Int, is_ridden: Bool) -> Int {
  var traction = 100, drag = 2
  for puddle in course.puddles {
    if squared_gap(bird, puddle.center) <= puddle.radius.pow(2) { (traction, drag) = (60, 6) }
  }

  for stack in course.haystacks {
    if squared_gap(bird, stack.center) <= stack.radius.pow(2) { (traction, drag) = (40, 12) }
  }

  if spring == 0 { return max(speed * (100 - drag) / 100 - 8, 0) }
  pace = (1700 + 6 * spring) * traction * (if is_ridden { 100 } else { 145 }) / 10_000
  (11 * speed + pace) / 12
}

// Where a tick of flight takes the jockey.
fn fall(course: Course, from: Point, edit velocity: Point) -> Point {
  velocity.z -= 50
  to = Point { x: from.x + velocity.x, y: from.y + velocity.y, z: from.z + velocity.z }
  for awning in course.awnings {
    if is_in_plan_of(awning, to) and to.z < awning.height <= from.z {
      velocity.z = -velocity.z * 9 / 10
      if awning.is_blue {
        velocity.y = if to.y > 0 { -velocity.y.abs() } else { velocity.y.abs() }
      }

      return Point { ..to, z: awning.height }
    }
  }

  to
}

fn is_barred(course: Course, from: Point, to: Point) -> Bool {
  for fence in course.fences {
    if min(from.x, to.x) < fence.x <= max(from.x, to.x) and to.z <= fence.height { return true }
  }

  for stack in course.haystacks {
    (rim, out) = ((stack.radius / 1000).pow(2), squared_gap(to, stack.center) / 1_000_000)
    if to.z * rim < stack.height * (rim - out) { return true }
  }

  for awning in course.awnings {
    if is_in_plan_of(awning, to) and 0 < awning.height - to.z < 26_000 { return true }
  }

  false
}

fn is_in_plan_of(awning: Awning, place: Point) -> Bool {
  awning.start <= place.x <= awning.end and awning.right <= place.y <= awning.left
}

fn squared_gap(a: Point, b: Point) -> Int { (a.x - b.x).pow(2) + (a.y - b.y).pow(2) }

// What the photo finish measures, in ticks and in millimeters rounded up.
pub data Figures {
  fate: Fate,
  counts: Bool,
  // The moment of the photograph, and how far he was from the saddle if he came down to it.
  photo_tick: Int,
  gap: Int?,
  // How far from the line the bird was at that moment, and at the end.
  to_go: Int,
  shortfall: Int,
  finish_tick: Int?,
  // How far past the line he was, if he missed with neither of them short of it.
  overshoot: Int?,
}

pub fn figures(race: Entry) -> Figures { figures_on(race.course(), race.plan) }

pub fn figures_on(course: Course, plan: Plan) -> Figures {
  record = run(course, plan)
  last = record.stills.size - 1
  gap = F64(squared_gap(record.jockey, record.bird)).sqrt() / 1000.0
  Figures {
    fate: record.fate,
    counts: record.counts,
    photo_tick: if record.fate == :never_thrown { last } else { record.tick },
    gap: if record.fate is :caught | :missed | :blocked { gap.ceil().to_int() } else { none },
    to_go: ((1_300_000 - record.bird.x).abs() + 999) / 1000,
    shortfall: ((1_300_000 - record.stills[last].bird.x).abs() + 999) / 1000,
    finish_tick: record.finish_tick,
    overshoot: if record.fate == :missed and min(record.jockey.x, record.bird.x) >= 1_300_000 {
      (record.jockey.x - 1_300_000 + 999) / 1000
    } else {
      none
    },
  }
}

pub fn deserved(course: Course, ring: Point, plan: Plan) -> List<Rosette> {
  measured = figures_on(course, plan)
  if not measured.counts { return [] }
  path = run(course, plan).stills.map(still => still.jockey)
  Rosette.all.filter(rosette => match rosette {
    :reunion => true
    :bullseye => measured.gap is some(0..=3)
    :ring => path.any(
      at => (at.x - ring.x).pow(2) + (at.y - ring.y).pow(2) + (at.z - ring.z).pow(2)
        <= 20_000.pow(2)
    )
  })
}

fn matches_game(course: Course, plan: Plan) -> Bool {
  (film, record) = (Film(course, plan), run(course, plan))
  stills = film.frames.map(race => Still {
    bird: race.bird.place,
    jockey: race.jockey_place(),
    seat: match race.jockey {
      :seated => :riding
      :flying(_) => :flying
      :down(_) => :fallen
    },
    spring: race.bird.spring,
    jolt: race.jolt,
  })

  stills == record.stills
    and film.counts() == record.counts
    and film.finish_tick() == record.finish_tick
}

test "every race goes as the model's does, tick for tick" {
  set_time_limit(120s)
  expect first_to_break(it => matches_game(it.course(), it.plan)) == none
}

pub type Kind = bump | fence | haystack | puddle | awning | blue_awning
pub data Prop { kind: Kind, along: u8, across: i8, size: u8, height: u8 }

pub fn course_of(props: [Prop]) -> Course {
  var course = Course { bumps: [Bump { x: 50_000, right: -150_000, left: 150_000, size: 4 }] }
  for prop in props {
    (x, y) = (6000 * Int(prop.along), 1000 * Int(prop.across))
    (radius, height) = (1000 * Int(prop.size), 1000 * Int(prop.height))
    (center, right, left) = (Point { x, y }, y - radius, y + radius)
    match prop.kind {
      :bump => course.bumps.push(Bump { x, right, left, size: Int(prop.height) % 8 })
      :fence => course.fences.push(Fence { x, height })
      :haystack => course.haystacks.push(Haystack { center, radius, height })
      :puddle => course.puddles.push(Puddle { center, radius })
      :awning | :blue_awning => {
        is_blue = prop.kind == :blue_awning
        course.awnings.push(Awning { start: x, end: x + radius, right, left, height, is_blue })
      }
    }
  }

  course
}

test "a race on a course that's thrown together goes as the model's does" (
  props: List<Prop>,
  plan: Plan,
) {
  expect matches_game(course_of(props), plan)
}

test "a race on a made course goes as the model's does" {
  set_time_limit(120s)
  expect made.first_to_break((layout, plan) => matches_game(layout.course(), plan)) == none
}

// The courses were laid out with another model, which is lost. These numbers are from that one.
test "the model gives the distances and times that the events were laid out by" {
  expect figures(entry(1, 18, 0, 6))
    is Figures { gap: some(8), to_go: 417, finish_tick: some(379), .. }
  expect figures(entry(1, 18, 15, 3)).gap == 327
  expect figures(entry(1, 4, 0, 20)).shortfall == 1068
  expect figures(entry(6, 17, -15, 8)) is Figures { gap: some(7), to_go: 29, counts: false, .. }
}
