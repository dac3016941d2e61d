// The verdict in words.
import ./course { Course, Obstacle }
import ./film { Film }
import ./plan { Plan }
import ./race { Descent, saddle_reach }
import ./space { mm }
import ./verdict { Parting, from_line }

// This is what's left when no other remedy can be followed.
const last_resort = "Try another heading."

pub data Report { headline: Text, finding: Text, advice: Text }

pub fn Report.new(course: Course, plan: Plan) -> Report {
  film = Film(course, plan)
  can_wind = plan.can_raise(:clicks)
  match verdict.outcome(film) {
    :counts(descent) => Report {
      headline: "Together again!",
      finding: "He landed {off_center(descent)}, with {from_line(descent.saddle)} mm to go.",
      advice: "They crossed the line in {finish_time(film)}.",
    }
    :too_late(descent) => Report {
      headline: "Reunited, too late",
      finding: "He landed {off_center(descent)}, but {from_line(descent.saddle)} mm past the line.",
      advice: if plan.can_raise(:grip) {
        "A tighter grip makes for a shorter flight."
      } else {
        last_resort
      },
    }
    :ran_down(descent) => Report {
      headline: "The spring ran out",
      finding: "He landed {off_center(descent)}, but they stopped {shortfall(film)} mm short of the line.",
      advice: if can_wind { "Try another click." } else { last_resort },
    }
    :missed(descent) if verdict.is_beyond_finish(descent) => Report {
      headline: "They finish separately",
      finding: "{miss(descent)} He was {from_line(descent.jockey)} mm past the line, where no landing counts.",
      advice: advice_beyond_finish(plan.can_lower(:clicks), plan.can_raise(:grip)),
    }
    :missed(descent) => Report {
      headline: "They finish separately",
      finding: miss(descent),
      advice: match verdict.side(descent) {
        :behind => advice_when_behind(
          plan.can_lower(:clicks),
          verdict.has_earlier_hay_or_water(course, descent),
        )
        :ahead => advice_when_ahead(can_wind, verdict.met_hay_or_water(course, film, descent))
        :left | :right => advice_when_parted(verdict.parting(film, descent))
      },
    }
    :blocked(descent, obstacle) => Report {
      headline: "They finish separately",
      finding: "He came down {off_center(descent)}, but {name(obstacle)} was in the way.",
      advice: "Have them meet in the open, a little sooner or later.",
    }
    :struck(obstacle) => Report {
      headline: "They finish separately",
      finding: "He flew into {name(obstacle)}.",
      advice: advice_when_struck(plan.can_lower(:grip), can_wind),
    }
    :wedged(obstacle) => Report {
      headline: "Too tall!",
      finding: "He was in the saddle when they met {name(obstacle)}.",
      advice: advice_when_wedged(
        obstacle,
        verdict.met_no_bump(film),
        verdict.met_no_bump_after_landing(film),
      ),
    }
    :never_thrown if film.finish_tick() is not none => Report {
      headline: "They never parted",
      finding: "They crossed the line, but he never left the saddle.",
      advice: advice_when_carried_home(verdict.met_no_bump(film), plan.can_lower(:grip), can_wind),
    }
    :never_thrown => Report {
      headline: "The spring ran out",
      finding: "They stopped {shortfall(film)} mm short of the line, and he never left the saddle.",
      advice: if can_wind { "Wind it a good deal more." } else { last_resort },
    }
  }
}

fn finish_time(film: Film) -> Text {
  verdict.seconds(film.finish_tick() else panic("a race that counts has crossed the line"))
}

fn shortfall(film: Film) -> Int { from_line(film.ending().bird.place) }

fn miss(descent: Descent) -> Text {
  "He came down {off_center(descent)}, and can reach only {saddle_reach / mm} mm."
}

fn off_center(descent: Descent) -> Text {
  offset = descent.jockey.minus(descent.saddle)
  along = if offset.x > 0 { "ahead of" } else { "behind" }
  across = if offset.y > 0 { "left of" } else { "right of" }
  direction = if not verdict.is_wide(descent) {
    along
  } else if 3 * offset.x.abs() < offset.y.abs() {
    across
  } else {
    "{along} and {across}"
  }

  "{verdict.gap(descent)} mm {direction} the saddle's center"
}

table advice_when_wedged(
  obstacle: Obstacle,
  met_no_bump: Bool,
  met_no_bump_after_landing: Bool,
) -> Str {
  :fence | true  | _     => "Only the bird fits under. They met no bump before the fence."
  :fence | false | true  => "He had landed, with no bump left to throw him over it. Have him come down elsewhere."
  :fence | false | false => "Only the bird fits under. He needs a jolt that beats his grip before they get there."
  _      | _     | _     => "Only the bird can get through. Steer around it, or have him in the air by then."
}

table advice_when_carried_home(met_no_bump: Bool, can_loosen: Bool, can_wind: Bool) -> Str {
  true  | _     | _     => "They met no bump. Try another heading."
  false | true  | true  => "He held on. Try a looser grip or a faster bird."
  false | true  | false => "He held on. Try a looser grip."
  false | false | true  => "He held on. Try a faster bird."
  false | false | false => last_resort
}

table advice_beyond_finish(can_unwind: Bool, can_tighten: Bool) -> Str {
  true  | true  => "Shorten the flight with fewer clicks or a tighter grip."
  true  | false => "Shorten the flight with fewer clicks."
  false | true  => "Shorten the flight with a tighter grip."
  false | false => last_resort
}

table advice_when_behind(can_unwind: Bool, has_earlier_hay_or_water: Bool) -> Str {
  true  | true  => "The bird got away. Try fewer clicks, or more hay or water in its path."
  true  | false => "The bird got away. Try fewer clicks."
  false | true  => "The bird got away. Try more hay or water in its path."
  false | false => "The bird got away. Try another heading."
}

table advice_when_ahead(can_wind: Bool, met_hay_or_water: Bool) -> Str {
  true  | true  => "The bird fell behind. Try more clicks, or less hay or water in its path."
  true  | false => "The bird fell behind. Try more clicks."
  false | true  => "The bird fell behind. Try less hay or water in its path."
  false | false => "The bird fell behind. Try another heading."
}

table advice_when_parted(parting: Parting?) -> Str {
  some(:rail)   => "Their paths parted at the rail. Try another heading."
  some(:awning) => "Their paths parted at the blue awning. Try another heading."
  none          => panic("only a turn can make him miss to one side")
}

table advice_when_struck(can_loosen: Bool, can_wind: Bool) -> Str {
  true  | true  => "A looser grip or a faster bird throws him higher and further."
  true  | false => "A looser grip throws him higher and further."
  false | true  => "A faster bird throws him higher and further."
  false | false => last_resort
}

table name(obstacle: Obstacle) -> Str {
  :fence    => "a fence"
  :haystack => "a haystack"
  :awning   => "an awning"
}
