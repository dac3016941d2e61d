import ./card
import ./every_race { Entry, entries, entry, first_to_break }
import ./made
import ./model
import ./plan { Dial, Heading }
import ./space { Point }

fn report_on(race: Entry) -> Report { Report(race.course(), race.plan) }

fn finding(event: card.Number, clicks: Int, heading: Int, grip: Int) -> Text {
  report_on(entry(event, clicks, heading, grip)).finding
}

// The distances come from the model in model.tests.
test "each way for a race to end is reported with its distances" {
  expect finding(1, 18, 0, 6) == "He landed 8 mm ahead of the saddle's center, with 417 mm to go."
  expect finding(1, 20, 0, 6)
    == "He came down 29 mm behind the saddle's center, and can reach only 18 mm."
  expect finding(1, 17, 0, 10)
    == "He came down 30 mm ahead of the saddle's center, and can reach only 18 mm."
  expect finding(1, 18, 15, 3)
    == "He came down 327 mm behind and left of the saddle's center, and can reach only 18 mm."
  expect finding(1, 18, -15, 3)
    == "He came down 327 mm behind and right of the saddle's center, and can reach only 18 mm."
  expect finding(7, 16, 11, 6) == "He landed 16 mm right of the saddle's center, with 215 mm to go."
  expect finding(1, 17, 0, 14) == "He flew into a haystack."
  expect finding(1, 18, 0, 20) == "He was in the saddle when they met a fence."
  expect finding(1, 16, 4, 1)
    == "He landed 5 mm ahead of the saddle's center, but they stopped 2 mm short of the line."
  expect finding(1, 4, 0, 20)
    == "They stopped 1068 mm short of the line, and he never left the saddle."
  expect finding(6, 17, -15, 8)
    == "He landed 7 mm behind the saddle's center, but 29 mm past the line."
}

test "a saddle that's within reach but buried in hay isn't reported as out of reach" {
  expect finding(1, 10, -4, 1)
    == "He came down 16 mm ahead of the saddle's center, but a haystack was in the way."
}

fn agrees_with_race(film: Film) -> Bool {
  outcome = verdict.outcome(film)
  if (outcome is :counts(_)) != film.counts() { return false }
  descent = outcome.descent() else return true
  if outcome is :blocked(_, _) {
    return verdict.gap(descent) <= 18 and not film.ending().is_seated()
  }

  (verdict.gap(descent) <= 18) == film.ending().is_seated()
}

test "the report never disagrees with the race" {
  set_time_limit(120s)
  expect first_to_break(it => agrees_with_race(it.film())) == none
}

test "the report never disagrees with a race on a course that's thrown together" (
  props: List<model.Prop>,
  plan: Plan,
) {
  course = model.course_of(props)
  expect agrees_with_race(Film(course, plan)) and not Report(course, plan).finding.is_empty()
}

fn numbers_in(text: Str) -> List<Int> {
  text.replace(".", "").words().list().filter_map(word => word.to_int())
}

// A time's digits are its ticks.
fn headline_and_numbers(it: model.Figures) -> (Text, List<Int>) {
  gap = it.gap else 0
  if it.overshoot is some(past) { return ("They finish separately", [gap, 18, past]) }
  match (it.fate, it.finish_tick) {
    (:caught, some(tick)) if it.counts => ("Together again!", [gap, it.to_go, tick])
    (:caught, some(_)) => ("Reunited, too late", [gap, it.to_go])
    (:caught, none) => ("The spring ran out", [gap, it.shortfall])
    (:never_thrown, some(_)) => ("They never parted", [])
    (:never_thrown, none) => ("The spring ran out", [it.shortfall])
    (:missed, _) => ("They finish separately", [gap, 18])
    (:blocked, _) => ("They finish separately", [gap])
    (:struck, _) => ("They finish separately", [])
    (:wedged, _) => ("Too tall!", [])
  }
}

test "every report has the model's ending, distances and time" {
  set_time_limit(120s)
  expect first_to_break(it => {
    words = report_on(it)
    (words.headline, numbers_in("{words.finding} {words.advice}"))
      == headline_and_numbers(model.figures(it))
  }) == none
}

fn advice(event: card.Number, clicks: Int, heading: Int, grip: Int) -> Text {
  report_on(entry(event, clicks, heading, grip)).advice
}

test advice {
  1, 20, 0, 6   => "The bird got away. Try fewer clicks, or more hay or water in its path."
  1, 17, 0, 10  => "The bird fell behind. Try more clicks, or less hay or water in its path."
  1, 18, 15, 3  => "Their paths parted at the rail. Try another heading."
  1, 18, -15, 3 => "Their paths parted at the rail. Try another heading."
  7, 11, 9, 1   => "Their paths parted at the blue awning. Try another heading."
  7, 11, 10, 1  => "Their paths parted at the blue awning. Try another heading."
  1, 10, -4, 1  => "Have them meet in the open, a little sooner or later."
  1, 17, 0, 14  => "A looser grip or a faster bird throws him higher and further."
  1, 18, 0, 20  => "Only the bird fits under. He needs a jolt that beats his grip before they get there."
  3, 11, -5, 1  => "He had landed, with no bump left to throw him over it. Have him come down elsewhere."
  8, 12, -14, 1 => "Only the bird can get through. Steer around it, or have him in the air by then."
  1, 16, 4, 1   => "Try another click."
  1, 4, 0, 20   => "Wind it a good deal more."
  6, 17, -15, 8 => "A tighter grip makes for a shorter flight."
}

test "a miss beyond the finish says how far past the line he was, and to shorten the flight" {
  expect finding(6, 24, -3, 10)
    == "He came down 162 mm behind the saddle's center, and can reach only 18 mm. He was 583 mm past the line, where no landing counts."
  expect finding(5, 17, -3, 4)
    == "He came down 291 mm ahead of the saddle's center, and can reach only 18 mm. He was 418 mm past the line, where no landing counts."
  for words in [advice(6, 24, -3, 10), advice(5, 17, -3, 4)] {
    expect words == "Shorten the flight with fewer clicks or a tighter grip."
  }

  expect finding(6, 23, 0, 20)
    == "He came down 127 mm behind the saddle's center, and can reach only 18 mm. He was 248 mm past the line, where no landing counts."
  expect advice(6, 23, 0, 20) == "Shorten the flight with fewer clicks."
}

test "a miss is an ordinary one if only the saddle is past the line, or only the jockey is" {
  expect finding(4, 24, 12, 7)
    == "He came down 481 mm behind and left of the saddle's center, and can reach only 18 mm."
  expect advice(4, 24, 12, 7)
    == "The bird got away. Try fewer clicks, or more hay or water in its path."
  expect finding(4, 17, -3, 9)
    == "He came down 35 mm ahead of the saddle's center, and can reach only 18 mm."
  expect advice(4, 17, -3, 9)
    == "The bird fell behind. Try more clicks, or less hay or water in its path."
}

test "a miss that's right on the line is reported as beyond the finish" {
  (short, on) = (Point { x: 1_299_999 }, Point { x: 1_300_000 })
  expect [(on, on), (short, on), (on, short)].map(
    ((jockey, saddle)) => verdict.is_beyond_finish(Descent { tick: 1, jockey, saddle })
  ) == [true, false, false]
}

test "he's told to shorten the flight, and nothing else, in just the misses beyond the finish" {
  set_time_limit(120s)
  expect entries().count(it => model.figures(it).overshoot is not none) == 2695
  expect first_to_break(it => {
    words = report_on(it).advice
    if model.figures(it).overshoot is none { return not words.contains("Shorten") }
    words.starts_with("Shorten the flight with fewer clicks")
      and ["more", "less", "hay", "looser", "heading"].all(word => not words.contains(word))
  }) == none
}

test "a remedy that can't be followed is left out" {
  expect finding(4, 10, -10, 1) == "He flew into a fence."
  expect advice(4, 10, -10, 1) == "A faster bird throws him higher and further."
  expect finding(2, 24, 0, 3) == "He flew into a fence."
  expect advice(2, 24, 0, 3) == "A looser grip throws him higher and further."

  // The bird has met no hay or water.
  expect finding(4, 13, 1, 2).starts_with("He came down 25 mm ahead of")
  expect advice(4, 13, 1, 2) == "The bird fell behind. Try more clicks."
}

test "more hay or water is offered only if some begins before the place where he came down" {
  expect finding(2, 11, 10, 3).starts_with("He came down 74 mm behind")
  expect advice(2, 11, 10, 3) == "The bird got away. Try fewer clicks."
  expect advice(2, 22, 0, 10)
    == "The bird got away. Try fewer clicks, or more hay or water in its path."
}

test "hay or water that begins right at the saddle isn't nearer the start" {
  // Event 1's hay begins at 490 mm, and event 2's puddle at 640.
  (event, edge) = each((1, 490_000), (2, 640_000))
  expect [edge, edge + 1].map(x => {
    descent = Descent { tick: 1, jockey: Point {}, saddle: Point { x } }
    verdict.has_earlier_hay_or_water(card.fixture(event).course, descent)
  }) == [false, true]
}

test "a pair who met no bump before a fence are told so, with no word of his grip" {
  expect advice(7, 15, -15, 1) == "Only the bird fits under. They met no bump before the fence."
  expect advice(7, 16, 12, 20)
    == "Only the bird fits under. He needs a jolt that beats his grip before they get there."
}

// Every event has a fence, so this can happen only on a made course.
test "a pair who cross the line without ever parting aren't told that the spring ran out" {
  plan = Plan { clicks: 20, heading: 0, grip: 20 }
  expect Report(Course {}, plan) == Report {
    headline: "They never parted",
    finding: "They crossed the line, but he never left the saddle.",
    advice: "They met no bump. Try another heading.",
  }

  one_bump = model.course_of([])
  expect Report(one_bump, plan).advice == "He held on. Try a looser grip or a faster bird."
  expect Report(one_bump, Plan { ..plan, clicks: 24 }).advice == "He held on. Try a looser grip."
}

// The remedies that suit the way that a race ended, each with whether the player could apply it.
fn remedies(course: Course, plan: Plan, record: model.Run) -> List<(Text, Bool)> {
  (ahead, left) = (record.jockey.x - record.bird.x, record.jockey.y - record.bird.y)
  was_slowed = record.slowed_tick is some(tick) and tick <= record.tick
  edges = course.haystacks.map(it => it.center.x - it.radius)
    + course.puddles.map(it => it.center.x - it.radius)
  match record.fate {
    :missed if min(record.jockey.x, record.bird.x) >= 1_300_000 => [
      ("fewer clicks", plan.clicks > 1),
      ("tighter grip", plan.grip < 20),
    ]
    :missed if left.abs() > ahead.abs() => [("another heading", true)]
    :missed if ahead > 0 => [("more clicks", plan.clicks < 24), ("less hay or water", was_slowed)]
    :missed => [
      ("fewer clicks", plan.clicks > 1),
      ("more hay or water", edges.any(x => x < record.bird.x)),
    ]
    :struck => [("looser grip", plan.grip > 1), ("faster bird", plan.clicks < 24)]
    :caught if record.counts => []
    :caught if record.finish_tick is none => [("another click", plan.clicks < 24)]
    :caught => [("tighter grip", plan.grip < 20)]
    :never_thrown if record.finish_tick is none => [("Wind it", plan.clicks < 24)]
    :never_thrown if record.stills.all(still => still.jolt == 0) => [("another heading", true)]
    :never_thrown => [("looser grip", plan.grip > 1), ("faster bird", plan.clicks < 24)]
    :blocked | :wedged => []
  }
}

const remedy_phrases: List<Text> = [
  "more clicks", "another click", "Wind it", "faster bird", "fewer clicks", "looser grip",
  "tighter grip", "more hay or water", "less hay or water", "another heading",
]

fn offers_just_what_can_be_done(course: Course, plan: Plan) -> Bool {
  suited = remedies(course, plan, model.run(course, plan))
  var open = suited.filter(remedy => remedy.1).map(remedy => remedy.0)
  if open.is_empty() and not suited.is_empty() { open.push("another heading") }
  words = Report(course, plan).advice
  remedy_phrases.all(phrase => words.contains(phrase) == open.has(phrase))
}

test "with no remedy left, the advice is another heading" {
  tall_fence = model.Prop { kind: :fence, along: 15, across: 0, size: 0, height: 255 }
  words = Report(model.course_of([tall_fence]), Plan { clicks: 24, heading: 0, grip: 1 })
  expect (words.finding, words.advice) == ("He flew into a fence.", "Try another heading.")
}

test "every report offers just the remedies that can be followed, or else another heading" {
  set_time_limit(120s)
  expect first_to_break(it => offers_just_what_can_be_done(it.course(), it.plan)) == none
}

// The rules don't say what to report in two races that no event or made course can have. In one, an
// awning that's lower than the saddle bounces him back up after a miss, and he's stopped up there.
// In the other, a bump beyond the line throws him after the race has counted.
fn is_beyond_the_rules(course: Course, plan: Plan) -> Bool {
  record = model.run(course, plan)
  is_stopped_high =
    record.fate == :missed and record.stills[record.stills.size - 1].jockey.z > 60_000
  is_lost_late = record.counts and record.fate != :caught
  (is_stopped_high and course.awnings.any(awning => awning.height <= 60_000))
    or (is_lost_late and course.bumps.any(bump => bump.x >= 1_300_000))
}

test "with the dials at their ends, a report on any course offers just the remedies that are left" (
  props: List<model.Prop>,
  heading: Heading,
) {
  for (clicks, grip) in [(1, 1), (1, 20), (24, 1), (24, 20)] {
    (course, plan) = (model.course_of(props), Plan { clicks, heading, grip })
    if is_beyond_the_rules(course, plan) { continue }
    expect offers_just_what_can_be_done(course, plan)
  }
}

test "on a made course, a report has the model's ending and figures, and the right remedies" {
  set_time_limit(120s)
  expect made.first_to_break((layout, plan) => {
    course = layout.course()
    words = Report(course, plan)
    (words.headline, numbers_in("{words.finding} {words.advice}"))
        == headline_and_numbers(model.figures_on(course, plan))
      and offers_just_what_can_be_done(course, plan)
  }) == none
}

fn is_on_the_right_side(race: Entry) -> Bool {
  (words, record) = (report_on(race), model.run(race.course(), race.plan))
  (ahead, left) = (record.jockey.x - record.bird.x, record.jockey.y - record.bird.y)
  [
    ("ahead of", ahead > 0),
    ("fell behind", ahead > 0),
    ("more clicks", ahead > 0),
    ("mm behind", ahead <= 0),
    ("got away", ahead < 0),
    ("fewer clicks", ahead < 0 or min(record.jockey.x, record.bird.x) >= 1_300_000),
    ("left of", left > 0),
    ("right of", left < 0),
    ("paths parted", left.abs() > ahead.abs()),
  ].all(((phrase, is_true)) => is_true or not "{words.finding} {words.advice}".contains(phrase))
}

test "no report has him on the wrong side of the saddle" {
  set_time_limit(120s)
  expect first_to_break(is_on_the_right_side) == none
}

// Before their paths part, the two of them drift the same way across the track. Whichever turns
// first has met the thing that's named: the bird a rail, or the jockey an awning.
fn blames_what_parted_them(race: Entry) -> Bool {
  words = report_on(race).advice
  if not words.contains("paths parted") { return true }

  record = model.run(race.course(), race.plan)
  stills = record.stills[..record.tick + 1]
  seated = stills.find_last_where(still => still.seat == :riding) else panic("he starts seated")
  drifts = List.filled_by(stills.size - seated - 1, i => {
    (from, to) = (stills[seated + i], stills[seated + i + 1])
    (to.bird.y > from.bird.y, to.jockey.y > from.jockey.y)
  })

  turned = drifts.first_where(drift => drift != drifts[0]) else return false
  words.contains(if turned.1 != drifts[0].1 { "blue awning" } else { "rail" })
}

test "every report that says where their paths parted names the first thing to turn one of them" {
  set_time_limit(120s)
  expect first_to_break(blames_what_parted_them) == none
}

// Beating his grip is the cure only if he has held a jolt since he was last in the air.
fn gives_the_cure_for_a_fence(race: Entry) -> Bool {
  words = report_on(race)
  if words.finding != "He was in the saddle when they met a fence." { return true }

  stills = model.run(race.course(), race.plan).stills
  flown = stills.find_last_where(still => still.seat == :flying)
  has_held = stills[(flown else 0) + 1..].any(still => still.jolt > 0)
  words.advice.contains("beats his grip") == has_held
    and words.advice.contains("He had landed") == (not has_held and flown is not none)
    and words.advice.contains("met no bump") == (not has_held and flown is none)
}

test "every jockey who rides into a fence is told whether it was his grip, his landing or no bump" {
  set_time_limit(120s)
  expect first_to_break(gives_the_cure_for_a_fence) == none
}

// How far ahead of the saddle he came down, if he did.
fn lead(film: Film) -> Int? {
  descent = try verdict.outcome(film).descent()
  descent.jockey.x - descent.saddle.x
}

// A click changes his flight as well as the bird's pace, so the advice is a rule of thumb.
test "in every event, winding as advised moves him toward the saddle more often than away" {
  set_time_limit(120s)
  var scores = Map<(Int, Bool), Int>()
  for race in entries() {
    words = report_on(race).advice
    if not words.contains(" clicks") or words.contains("Shorten") { continue }
    clicks = race.plan.clicks + if words.contains("more clicks") { 1 } else { -1 }
    before = lead(race.film()) else panic("only a miss gets this advice")
    after = lead(Film(race.course(), race.plan.turned(:clicks, clicks))) else continue
    has_helped = if before > 0 { after < before } else { after > before }
    scores.get_or_insert((race.event, before > 0), 0) += if has_helped { 1 } else { -1 }
  }

  expect scores.size == 2 * card.count and scores.all((_, score) => score > 0)
}

test "beyond the finish, each remedy brings him down sooner more often than not" {
  set_time_limit(120s)
  (phrase, dial, turn) = each(("fewer clicks", Dial.clicks, -1), ("tighter grip", Dial.grip, 1))
  var score = 0
  for race in entries() {
    words = report_on(race).advice
    if not (words.contains("Shorten") and words.contains(phrase)) { continue }
    next = race.plan.turned(dial, race.plan.setting(dial) + turn)
    (before, after) = (model.run(race.course(), race.plan), model.run(race.course(), next))
    score += if after.jockey.x < before.jockey.x { 1 } else { -1 }
  }

  expect score > 0
}
