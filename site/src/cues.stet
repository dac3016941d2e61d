// The moments in a race that deserve a flourish.
import ./film { Film }
import ./race { Race }
import ./rosettes
import ./space { Point }

pub type Kind = held | thrown | bounced | remounted | crashed | flopped | won | ringed

pub data Cue { tick: Int, kind: Kind, place: Point }

pub fn of(film: Film, ring: Point) -> List<Cue> {
  var cues = List<Cue>()
  for tick in 1..film.frames.size {
    now = film.frames[tick]
    kind = what_happened(film.frames[tick - 1], now) else continue
    cues.push(Cue { tick, kind, place: now.jockey_place() })
  }

  if rosettes.ring_tick(film, ring) is some(tick) {
    cues.push(Cue { tick, kind: :ringed, place: ring })
  }

  cues
}

fn what_happened(before: Race, now: Race) -> Kind? {
  if now.stopped_by != before.stopped_by { return :crashed }
  match (before.jockey, now.jockey) {
    (:seated, :flying(_)) => :thrown
    (:flying(_), :seated) => :remounted
    (:flying(_), :down(_)) => :flopped
    (:flying(earlier), :flying(later)) if later.velocity.z > earlier.velocity.z => :bounced
    (:seated, :seated) if now.finish == :counted and before.finish == :ahead => :won
    (:seated, :seated) if now.jolt > 0 => :held
    else => none
  }
}
