// The three prizes in each event, and the cabinet that they're kept in.
import json { Json }
import ./film { Film }
import ./space { Point, mm }
import ./verdict

pub const bullseye_gap = 3
pub const ring_reach = 20 * mm

pub table Rosette | title: Str   | challenge: Str {
  reunion         | "Reunion"    | "Finish together"
  bullseye        | "Bullseye"   | "Land within 3 mm"
  ring            | "Brass ring" | "Grab it on the way"
}

pub Rosette is Json

pub fn can_grab(place: Point, ring: Point) -> Bool {
  claim result == is_within_20_mm(place, ring)

  rise = place.z - ring.z
  place.squared_gap(ring) + rise * rise <= ring_reach * ring_reach
}

spec fn is_within_20_mm(place: Point, ring: Point) -> Bool {
  (along, across, up) = (place.x - ring.x, place.y - ring.y, place.z - ring.z)
  along * along + across * across + up * up <= 20_000 * 20_000
}

// The tick in which the jockey first comes within reach of the ring.
pub fn ring_tick(film: Film, ring: Point) -> Int? {
  film.frames.find_where(race => can_grab(race.jockey_place(), ring))
}

pub fn earned(film: Film, ring: Point) -> List<Rosette> {
  // A race that doesn't count wins nothing, however stylish it was.
  claim if not film.counts() { result.is_empty() }

  // One that counts wins all that it deserves, and no more. The distances are written out, so that
  // the constants above are checked against them.
  claim if film.counts() {
    result.has(:reunion)
      and film.ending().last_descent is some(landing)
      and result.has(:bullseye) == landing.jockey.is_near(landing.saddle, 3000)
      and result.has(:ring)
        == any race in film.frames { is_within_20_mm(race.jockey_place(), ring) }
  }

  :counts(descent) = verdict.outcome(film) else return []
  var prizes: List<Rosette> = [:reunion]
  if verdict.gap(descent) <= bullseye_gap { prizes.push(:bullseye) }
  if ring_tick(film, ring) is not none { prizes.push(:ring) }
  prizes
}

pub data Award { event: Int, rosette: Rosette }
pub Award is Json

pub data Cabinet { awards: List<Award> = [] }
pub Cabinet is Json

pub fn Cabinet.has(self, event: Int, rosette: Rosette) -> Bool {
  @awards.has(Award { event, rosette })
}

pub fn Cabinet.add(edit self, award: Award) {
  // It gains this award, and no other is gained or lost.
  claim every other: Award {
    @awards.has(other) == (other == award or old @awards.has(other))
  }

  if not @awards.has(award) { @awards.push(award) }
}
