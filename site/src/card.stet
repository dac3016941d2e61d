// The race card: the eight events, in order. Every length here is in millimeters.
import ./course { Awning, Bump, Course, Fence, Haystack, Puddle }
import ./plan { Plan }
import ./space { Point, mm }

pub data Fixture {
  title: Text,
  // What the page says under the title.
  caption: Text,
  course: Course,
  // Where the brass ring hangs.
  ring: Point,
  // A plan that counts, which the stable lad gives away a piece at a time. Every event has one, but
  // the Workshop may not.
  tip: Plan?,
}

pub const count = 8

pub type Number = Int where 1 <= it <= count

pub const numbers = List.filled_by(count, i => i + 1)

pub fn fixture(number: Number) -> read Fixture { fixtures[number - 1] }

pub const fixtures: List<Fixture> = [
  Fixture {
    title: "The First Bump",
    caption: "The bump throws the jockey, and the hay slows the bird. Land him back in the saddle.",
    course: Course {
      bumps: [bump(200, 4)],
      fences: [fence(380, 110)],
      haystacks: [haystack(570, 0, 80, 110)],
    },
    ring: at(500, -15, 190),
    tip: Plan { clicks: 18, heading: 0, grip: 6 },
  },
  Fixture {
    title: "Hold Tight",
    caption: "Grip hard enough to ride out the small bump, and no harder than the big one can break.",
    course: Course {
      bumps: [bump(150, 2), bump(450, 4)],
      fences: [fence(590, 140)],
      puddles: [puddle(760, 0, 120)],
    },
    ring: at(745, -25, 190),
    tip: Plan { clicks: 18, heading: 0, grip: 10 },
  },
  Fixture {
    title: "Making Hay",
    caption: "The more hay the bird plows through, the more it's slowed. Steer for the right amount.",
    course: Course {
      bumps: [bump(190, 4)],
      fences: [fence(340, 125), fence(770, 110)],
      haystacks: [
        haystack(500, -80, 60, 120), haystack(640, 70, 75, 120), haystack(1110, -40, 70, 110),
      ],
    },
    ring: at(535, 30, 260),
    tip: Plan { clicks: 17, heading: 6, grip: 5 },
  },
  Fixture {
    title: "Market Day",
    caption: "It's a long way between the fences. Drop him on the awning, and he'll bounce.",
    course: Course {
      bumps: [bump(110, 5)],
      fences: [fence(290, 165), fence(990, 105)],
      haystacks: [haystack(860, -65, 75, 95)],
      puddles: [puddle(1100, -40, 50)],
      awnings: [awning(550, 750, -150, 20, 140)],
    },
    ring: at(455, -10, 265),
    tip: Plan { clicks: 17, heading: -3, grip: 12 },
  },
  Fixture {
    title: "Twice Thrown",
    caption: "Two fences, two flights, two landings, and only one grip for them both. The ring is won on the second flight, which isn't chalked, so it won't light.",
    course: Course {
      bumps: [bump(120, 3), bump(670, 5)],
      fences: [fence(240, 105), fence(810, 130)],
      haystacks: [haystack(380, -10, 75, 95)],
      puddles: [puddle(1000, -30, 95)],
    },
    ring: at(955, 15, 235),
    tip: Plan { clicks: 18, heading: -1, grip: 11 },
  },
  Fixture {
    title: "Running on Empty",
    caption: "Nothing slows the bird after the last bump, unless its spring gives out just then.",
    course: Course {
      bumps: [bump(210, 2), bump(1040, 6)],
      fences: [fence(1130, 120)],
      puddles: [puddle(490, 35, 60)],
    },
    ring: at(1175, 60, 155),
    tip: Plan { clicks: 17, heading: 5, grip: 10 },
  },
  Fixture {
    title: "Separate Ways",
    caption: "The bird glances off the rail. Only the blue awning can turn the jockey after it.",
    course: Course {
      bumps: [bump(180, 4, right: 25)],
      fences: [fence(310, 140), fence(930, 105)],
      haystacks: [haystack(810, 75, 75, 95)],
      awnings: [awning(520, 710, 85, 185, 155, is_blue: true)],
    },
    ring: at(455, 105, 190),
    tip: Plan { clicks: 16, heading: 12, grip: 6 },
  },
  Fixture {
    title: "The Grand Ostrich National",
    caption: "Either bump will do, and everything else is in the way. Good luck.",
    course: Course {
      bumps: [bump(150, 3), bump(250, 4, left: -20)],
      fences: [fence(370, 120), fence(950, 100)],
      haystacks: [haystack(470, -80, 60, 105), haystack(840, -65, 65, 115)],
      awnings: [awning(560, 750, -185, -80, 150, is_blue: true)],
    },
    ring: at(490, -95, 225),
    tip: Plan { clicks: 22, heading: -12, grip: 16 },
  },
]

fn at(x: Int, y: Int, z: Int) -> Point { Point { x: x * mm, y: y * mm, z: z * mm } }

fn bump(x: Int, size: Int, right: Int = -150, left: Int = 150) -> Bump {
  Bump { x: x * mm, right: right * mm, left: left * mm, size }
}

fn fence(x: Int, height: Int) -> Fence { Fence { x: x * mm, height: height * mm } }

fn haystack(x: Int, y: Int, radius: Int, height: Int) -> Haystack {
  Haystack { center: at(x, y, 0), radius: radius * mm, height: height * mm }
}

fn puddle(x: Int, y: Int, radius: Int) -> Puddle {
  Puddle { center: at(x, y, 0), radius: radius * mm }
}

fn awning(
  start: Int,
  end: Int,
  right: Int,
  left: Int,
  height: Int,
  is_blue: Bool = false,
) -> Awning {
  Awning {
    start: start * mm,
    end: end * mm,
    right: right * mm,
    left: left * mm,
    height: height * mm,
    is_blue,
  }
}
