// Which moment of a race the photo finish is of, and what's written on it.
import ./bird { saddle_height }
import ./film { Film }
import ./race { Descent, Race }
import ./verdict

pub data Shot { tick: Int, descent: Descent? }

pub fn Shot.new(film: Film) -> Shot {
  spec ending = film.ending()

  // It measures the last time that he came down, unless the race was lost to an obstacle.
  claim result.descent == if is_measured(film) { ending.last_descent } else { none }
  claim if result.descent is some(descent) { result.tick == descent.tick }

  // Otherwise it's of the moment when he was stopped, or else of the end.
  claim if result.descent is none {
    if film.frames.all(race => race.stopped_by is none) {
      result.tick == film.last_tick()
    } else {
      film.frames[result.tick].stopped_by is not none
        and every race in film.frames[..result.tick] { race.stopped_by is none }
    }
  }

  descent = verdict.outcome(film).descent()
  tick = descent?.tick
    else film.frames.find_where(race => race.stopped_by is not none)
    else film.last_tick()
  Shot { tick, descent }
}

// What he hits doesn't matter once the race has counted, or he has fallen past the saddle.
spec fn is_measured(film: Film) -> Bool {
  ending = film.ending()
  has_missed = ending.last_descent is some(descent)
    and descent.jockey.z <= saddle_height
    and not descent.jockey.is_near(descent.saddle, 18_000)
  ending.stopped_by is none or film.counts() or has_missed
}

pub fn Shot.clock(self) -> Text { verdict.seconds(@tick) }

pub fn figure(descent: Descent) -> Text { "{verdict.gap(descent)} mm" }
