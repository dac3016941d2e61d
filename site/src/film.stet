// A whole race, worked out at the moment of release and then played back.
import ./bird { ticks_per_click }
import ./course { Course }
import ./plan { Plan }
import ./race { Race }

// There's a frame for each tick.
pub type Film { pub readonly frames: List<Race> }
  claim @frames.size > 0

pub fn Film.new(course: Course, plan: Plan) -> Film {
  spec frames = result.frames

  // It's the race that was planned, on this course, with no tick left out, until the race is over.
  claim frames[0] == Race(plan)
  claim every race in frames { race.grip == plan.grip }
  claim every i, race in frames { race.tick == i }
  claim follows_the_rules(frames, course)
  claim frames[frames.size - 1].is_over()

  // The spring starts with whole clicks, and at no time has more than it had earlier.
  claim frames[0].bird.spring == plan.clicks * ticks_per_click
  claim never_rewinds(frames)

  // A race counts only if the jockey dropped back into the saddle before the line.
  claim if result.counts() { shows_a_remount(frames) }

  var race = Race(plan)
  var shot: List<Race> = [race]
  while not race.is_over() {
    invariant shot.size > 0 and identical(shot[shot.size - 1], race)
    invariant shot[0] == Race(plan) and follows_the_rules(shot, course)
    invariant every i, frame in shot { frame.grip == plan.grip and frame.tick == i }
    invariant shot[0].bird.spring == plan.clicks * ticks_per_click and never_rewinds(shot)
    invariant if race.finish == :counted or (race.has_remounted and race.finish == :ahead) {
      shows_a_remount(shot)
    }

    race = race.after_step(course)
    shot.push(race)
  }

  Film { frames: shot }
}

spec fn follows_the_rules(frames: [Race], course: Course) -> Bool {
  every i in 1..frames.size {
    not frames[i - 1].is_over() and frames[i] == frames[i - 1].after_step(course)
  }
}

spec fn never_rewinds(frames: [Race]) -> Bool {
  every later in 0..frames.size {
    every earlier in 0..later { frames[later].bird.spring <= frames[earlier].bird.spring }
  }
}

spec fn shows_a_remount(frames: [Race]) -> Bool {
  any i in 1..frames.size {
    frames[i - 1].is_flying() and frames[i].is_seated() and frames[i - 1].finish == :ahead
  }
}

pub fn Film.last_tick(self) -> Int { @frames.size - 1 }

pub fn Film.ending(self) -> read Race { @frames[@last_tick()] }

pub fn Film.counts(self) -> Bool { @ending().finish == :counted }

// The tick in which the bird crossed the line, if it did.
pub fn Film.finish_tick(self) -> Int? { @frames.find_where(race => race.finish != :ahead) }
