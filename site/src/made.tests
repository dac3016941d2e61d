// Made courses, for the tests to share.
import random
import ./layout { Layout }
import ./piece { Kind, Piece }
import ./plan { Plan }

pub fn bump(place: Int, size: Int) -> Piece {
  Piece { kind: :bump, place, size, across: -150, width: 300 }
}

pub fn on_bare_track(pieces: [Piece]) -> Layout {
  Layout.of(pieces + layout.bare().pieces) else panic("a piece breaks a limit")
}

// Event 1, with its haystack at another place, or gone.
pub fn with_hay_at(place: Int?) -> Layout {
  var made = layout.of_event(1)
  match place {
    some(moved) => made.replace(2, made.pieces[2].adjusted(:place, moved))
    none => made.remove(2)
  }

  made
}

pub fn duck_pond() -> Layout {
  Layout.of([
    bump(1150, 5),
    Piece { kind: :fence, place: 980, height: 150 },
    Piece { kind: :puddle, place: 700, across: 40, radius: 120 },
    Piece { kind: :puddle, place: 450, across: 40, radius: 100 },
    Piece { kind: :ring, place: 850, across: 30, height: 250 },
  ]) else panic("a piece breaks a limit")
}

fn hay(place: Int, across: Int, radius: Int, height: Int) -> Piece {
  Piece { kind: :haystack, place, across, radius, height }
}

fn awning(place: Int, across: Int, length: Int, width: Int, height: Int) -> Piece {
  Piece { kind: :awning, place, across, length, width, height }
}

// A search found these. The bird ends 1,483 mm past the line in the first. At the photograph it's
// about 1.5 m ahead of the jockey in the second, and 1.3 m behind him in the third.
pub fn extremes() -> List<(Layout, Plan)> {
  longest = [
    bump(1200, 6),
    hay(1200, 40, 40, 150),
    Piece { ..awning(350, -50, 250, 250, 120), is_blue: true },
    awning(900, -20, 50, 110, 125),
  ]
  bird_ahead = [
    bump(1150, 6), hay(1200, -100, 95, 125), hay(560, 145, 70, 150), hay(540, 0, 85, 100),
    awning(950, -145, 205, 150, 130), awning(745, -200, 225, 250, 110),
    awning(330, -190, 225, 100, 100),
  ]
  jockey_ahead = [
    bump(1200, 6), hay(935, 70, 100, 70), hay(1095, 10, 100, 70), hay(540, 0, 95, 100),
    awning(350, -5, 250, 205, 100), awning(835, -50, 250, 250, 100),
  ]
  [
    (on_bare_track(longest), Plan { clicks: 24, heading: 1, grip: 1 }),
    (on_bare_track(bird_ahead), Plan { clicks: 24, heading: -9, grip: 1 }),
    (on_bare_track(jockey_ahead), Plan { clicks: 10, heading: 9, grip: 1 }),
    (on_bare_track([bump(100, 6)]), Plan { clicks: 24, heading: 0, grip: 1 }),
  ]
}

// Half of these are at an end of the range, where most trouble is.
fn pick(edit dice: random.Rng, low: Int, high: Int) -> Int {
  match dice.below(4) {
    0 => low
    1 => high
    else => low + dice.below(high - low + 1)
  }
}

pub fn at_random(seed: Int) -> Layout {
  var dice = random.new(seed), made = layout.bare()
  for kind in Kind.all {
    for _ in 0..pick(edit dice, 0, 3) { _ = made.add(kind) }
  }

  for index in 0..made.pieces.size {
    var changed = copy made.pieces[index]
    for figure in changed.kind.figures() {
      (low, high) = changed.range(figure)
      if figure is :left_end | :right_end and dice.below(4) > 0 { continue }
      changed = changed.adjusted(figure, pick(edit dice, low, high))
    }

    changed.is_blue = changed.kind == :awning and dice.below(2) == 0
    made.replace(index, changed)
  }

  made
}

// Tries a rule on 100,000 races: 25 plans on each of 4,000 courses. They're the same every time. A
// test expects this to be none, so that its failure names the course's seed and the plan.
pub fn first_to_break(rule: fn(Layout, Plan) -> Bool) -> (Int, Plan)? {
  var dice = random.new(0)
  for seed in 1..=4000 {
    made = at_random(seed)
    for _ in 0..25 {
      (clicks, heading) = (pick(edit dice, 1, 24), pick(edit dice, -15, 15))
      plan = Plan { clicks, heading, grip: pick(edit dice, 1, 20) }
      if not rule(made, plan) { return (seed, plan) }
    }
  }

  none
}
