import ./film { Film }
import ./made
import ./plan { Plan }

test "a copy of an event has that event's course and ring" {
  for number in card.numbers {
    (copied, fixture) = (of_event(number), card.fixture(number))
    expect copied.course() == fixture.course and copied.ring() == fixture.ring
  }
}

test "a copy of event 1 has its places by the rule" {
  expect of_event(1).pieces.map(it => (it.kind, it.place))
    == [(:bump, 1100), (:fence, 920), (:haystack, 730), (:ring, 800)]
}

test "there's room for three of each piece, and the one ring stays" {
  var full = bare()
  for kind in Kind.all {
    for turn in 0..4 {
      expect (full.add(kind) is none) == (turn == 3 or kind == :ring)
    }
  }

  expect Set.of(full.pieces).size == 16
  for _ in 0..16 { full.remove(0) }
  expect full == bare()
}

test "a list of pieces that breaks a limit makes no course, even if it was saved" {
  (ring, puddle) = (Kind.ring.fresh(), Kind.puddle.fresh())
  lists: List<List<Piece>> = [
    [], [ring, ring], [puddle, puddle, puddle, puddle, ring], [made.bump(95, 1), ring],
    [made.bump(502, 1), ring], [made.bump(500, 7), ring],
  ]
  for pieces in lists {
    expect Layout.of(pieces) is none
    expect json.try_decode<Layout>(json.fill(`{"pieces": ?}`, pieces)) is none
  }

  expect json.try_decode<Layout>(json.fill(`{"pieces": [?]}`, ring)) == bare()
}

test "where awnings overlap he bounces off the top one, whichever was laid first" {
  low = Piece { kind: :awning, place: 500, across: -125, length: 250, width: 250, height: 100 }
  high = Piece { ..low, height: 105 }
  for clicks in 14..=24 {
    for grip in 1..=20 {
      plan = Plan { clicks, heading: 0, grip }
      alone = Film(made.on_bare_track([made.bump(1200, 6), high]).course(), plan)
      if alone.ending().stopped_by is not none { continue }
      both = Film(made.on_bare_track([made.bump(1200, 6), low, high]).course(), plan)
      if alone.frames.any(race => race.jockey_place().z == 105 * mm) { expect both == alone }
    }
  }
}

test "a flipped copy of event 8 has on its left what was on its right" {
  (before, after) = (of_event(8).pieces, of_event(8).flipped().pieces)
  expect after.map(it => (it.kind, it.place, it.setting(:right_end), it.setting(:left_end))) == [
    (:bump, 1150, -150, 150), (:bump, 1050, 20, 150), (:fence, 930, 0, 0), (:fence, 350, 0, 0),
    (:haystack, 830, 80, 80), (:haystack, 460, 65, 65), (:awning, 740, 80, 185),
    (:ring, 810, 95, 95),
  ]
  expect after[6].is_blue and after[7].height == 225
  expect [0, 2, 3].all(index => after[index] == before[index])
}
