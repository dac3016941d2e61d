// A made course. Nothing outside this file can build one, so none breaks a limit.
import json { Json }
import ./card
import ./course { Awning, Bump, Course, Fence, Haystack, Puddle, finish_line }
import ./piece { Kind, Piece }
import ./space { Point, mm }

const most_of_a_kind = 3

pub type Layout { pub readonly pieces: List<Piece> }
  claim every it in @pieces { it.is_allowed() }
  claim @pieces.count(it => it.kind == :ring) == 1
  claim every kind in Kind.all { @pieces.count(it => it.kind == kind) <= 3 }

pub Layout is Json

pub fn Layout.of(pieces: [Piece]) -> Layout? {
  claim if result is some(made) { made.pieces == pieces }

  is_allowed = pieces.all(it => it.is_allowed())
    and pieces.count(it => it.kind == :ring) == 1
    and Kind.all.all(kind => pieces.count(it => it.kind == kind) <= most_of_a_kind)
  if is_allowed { Layout { pieces } } else { none }
}

pub fn bare() -> Layout {
  Layout.of([Kind.ring.fresh()]) else panic("a ring is enough")
}

pub fn of_event(number: card.Number) -> Layout {
  fixture = card.fixture(number)
  course = fixture.course
  pieces = course.bumps.map(it => Piece {
    ..at(:bump, it.x, it.right),
    size: it.size,
    width: (it.left - it.right) / mm,
  })
    + course.fences.map(it => Piece { ..at(:fence, it.x, 0), height: it.height / mm })
    + course.haystacks.map(it => Piece {
      ..at(:haystack, it.center.x, it.center.y),
      radius: it.radius / mm,
      height: it.height / mm,
    })
    + course.puddles.map(it => Piece {
      ..at(:puddle, it.center.x, it.center.y),
      radius: it.radius / mm,
    })
    + course.awnings.map(it => Piece {
      ..at(:awning, it.start, it.right),
      length: (it.end - it.start) / mm,
      width: (it.left - it.right) / mm,
      height: it.height / mm,
      is_blue: it.is_blue,
    })
    + [Piece { ..at(:ring, fixture.ring.x, fixture.ring.y), height: fixture.ring.z / mm }]
  Layout.of(pieces) else panic("every event is within the Workshop's limits")
}

fn at(kind: Kind, x: Int, y: Int) -> Piece {
  Piece { kind, place: (finish_line - x) / mm, across: y / mm }
}

// Where a piece stands, in the race's own measure.
pub fn foot(it: Piece) -> Point { Point { x: finish_line - it.place * mm, y: it.across * mm } }

pub fn Layout.course(self) -> Course {
  var course = Course {}
  for it in @pieces {
    center = foot(it)
    (x, right, left) = (center.x, center.y, center.y + it.width * mm)
    (radius, height) = (it.radius * mm, it.height * mm)
    match it.kind {
      :bump => course.bumps.push(Bump { x, right, left, size: it.size })
      :fence => course.fences.push(Fence { x, height })
      :haystack => course.haystacks.push(Haystack { center, radius, height })
      :puddle => course.puddles.push(Puddle { center, radius })
      :awning => course.awnings.push(Awning {
        start: x,
        end: x + it.length * mm,
        right,
        left,
        height,
        is_blue: it.is_blue,
      })
      :ring => continue
    }
  }

  // He can fall past two cloths in one tick, and the race bounces him off the first that's listed.
  course.awnings.sort_by(it => (-it.height, not it.is_blue))
  course
}

pub fn Layout.ring(self) -> Point {
  hung = @pieces.first_where(it => it.kind == :ring) else panic("every course has a ring")
  Point { ..foot(hung), z: hung.height * mm }
}

pub fn Layout.has_room_for(self, kind: Kind) -> Bool {
  kind != :ring and @pieces.count(it => it.kind == kind) < most_of_a_kind
}

// Returns the new piece's position in the list, which is after the others of its kind. It's stood
// clear of them, so that it can be seen.
pub fn Layout.add(edit self, kind: Kind) -> Int? {
  if not @has_room_for(kind) { return none }

  var added = kind.fresh()
  while @pieces.any(it => it.kind == kind and it.place == added.place) {
    added = added.moved(100, 0)
  }

  index = @pieces.count(it => Int(it.kind) <= Int(kind))
  @pieces.insert(index, added)
  index
}

// The ring stays.
pub fn Layout.remove(edit self, index: Int) {
  if @pieces[index].kind != :ring { @pieces.remove(index) }
}

pub fn Layout.replace(edit self, index: Int, changed: Piece) {
  require changed.is_allowed() and changed.kind == @pieces[index].kind

  @pieces[index] = changed
}

// Each piece keeps its position in the list, so the chosen one stays chosen.
pub fn Layout.flipped(self) -> Layout {
  claim result.pieces.size == @pieces.size
  claim every index, it in @pieces { result.pieces[index] == it.flipped() }

  Layout { pieces: @pieces.map(it => it.flipped()) }
}

pub proof fn flipping_twice_changes_nothing(made: Layout) { claim made.flipped().flipped() == made }
