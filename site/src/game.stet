// What the player has chosen, and how far the race has got.
import json { Json }
import storage
import widgets/toasts
import ./address { Arrival }
import ./card { Fixture }
import ./cues
import ./film { Film }
import ./forecast { Forecast }
import ./invitation { Invitation }
import ./plan { Dial, Plan }
import ./playback
import ./rosettes { Award, Cabinet, Rosette }
import ./sound
import ./space { mm }
import ./venue { Venue }
import ./workshop

// This clears the first fence, and misses the saddle by a little.
const first_plan = Plan { clicks: 20, heading: 0, grip: 6 }

const step_length = 44 * mm

pub type Phase = planning | racing | finished

data Shelf { plans: Map<Int, Plan> = Map() }
Shelf is Json

// How the dials were last set in each event, for as long as this tab is open.
live shelf = storage.slot("ostrich-plans", Shelf {}, area: :session, on.outside_change: reopen())

var arrival = address.arrival()

pub var venue = @arrival.venue
pub var chosen = opening_dials(@arrival)
pub var phase = Phase.planning

// How far the film has played, in ticks.
pub var time = 0.0

// The last race that was run to its end in this event.
pub var last_try: Film? = none

// The last course that this tab was sent, which stays on the card while the player is elsewhere.
// It's kept as its link, so that it's checked again as it's read.
live guest_link = storage.slot(
  "ostrich-guest",
  "",
  area: :session,
  shows_notice: false,
  on.outside_change: reopen(),
)

pub live guest: Invitation? = match (@venue, invitation.read(@guest_link.value)) {
  (:guest(sent), _) | (_, :accepted(sent, _)) => sent
  else => none
}

live cabinet = storage.slot("ostrich-rosettes", Cabinet {})

pub live fixture = match @venue {
  :event(number) => card.fixture(number)
  :workshop => Fixture {
    title: "Workshop",
    caption: "Drag the pieces, or move the chosen one with the arrow keys.",
    course: workshop.draft.layout.course(),
    ring: workshop.draft.layout.ring(),
    tip: workshop.finding?.tip,
  }
  :guest(sent) => Fixture {
    title: sent.title,
    caption: "A guest event. It can be won, but its rosettes aren't kept.",
    course: sent.layout.course(),
    ring: sent.layout.ring(),
    tip: sent.tip,
  }
}

pub live outlook = Forecast(@fixture.course, @chosen)
pub live footage = Film(@fixture.course, @chosen)
live moments = cues.of(@footage, @fixture.ring)
pub live is_racing = @phase == :racing
live on_screen = @footage.frames[playback.tick_at(@footage, @time)]
pub live clicks_left = @on_screen.bird.clicks_left()
pub live prizes = rosettes.earned(@footage, @fixture.ring)
pub live tally = card.numbers.sum(number => won_in(number).size)

// Once the player has seen a race count in an event, its rosettes are in the cabinet, whatever
// happens next.
tested claim if @venue is :event(number) and @phase != :planning and @on_screen.finish == :counted {
  @prizes.all(rosette => @cabinet.value.has(number, rosette))
}

// The dials on show are always the ones that the tab has kept for this event, so nothing is lost
// however the page is left.
tested claim @chosen == (@shelf.value.plans.get(@venue.number()) else first_plan)

tested claim if @venue is :guest(sent) {
  invitation.read(@guest_link.value) == :accepted(sent, dials: none)
}

task greet {
  keep_dials()
  if @arrival.is_refused {
    toasts.show(
      "That link can't be opened. It's damaged, or its course isn't one that the stewards would pass.",
      kind: :error,
      duration: 0s,
    )
  }
}

fn kept_dials(place: Venue) -> Plan { @shelf.value.plans.get(place.number()) else first_plan }

// A friend's link starts afresh, since the dials that are kept may be another course's.
fn opening_dials(asked: Arrival) -> Plan {
  asked.dials else if asked.venue is :guest(_) { first_plan } else { kept_dials(asked.venue) }
}

// The guests share one place on the shelf, so the course is kept whenever its dials are.
fn keep_dials() {
  if @venue is :guest(sent) { @guest_link.set(Str(sent.link(none)).trim_prefix("?")) }
  (number, dials) = (@venue.number(), copy @chosen)
  if dials != kept_dials(@venue) { @shelf.change(it => it.plans[number] = dials) }
}

// Back can bring this page out of the browser's cache, after others in the tab have set dials.
fn reopen() {
  dials = opening_dials(address.arrival())
  if dials != @chosen { clear_results() }
  @chosen = dials
  keep_dials()
}

pub fn won_in(number: Int) -> List<Rosette> {
  Rosette.all.filter(rosette => @cabinet.value.has(number, rosette))
}

// A race that hasn't reached the line is called off.
pub fn enter(next: Venue) {
  if next != @venue { @last_try = none }
  @chosen = kept_dials(next)
  @venue = next
  @phase = :planning
  address.show(@venue, @chosen)
}

pub fn clear_results() {
  @last_try = none
  @phase = :planning
}

// Nothing can be turned once the bird has been let go, least of all its key.
pub fn turn(dial: Dial, setting: Int) {
  if @is_racing { return }
  turned = @chosen.turned(dial, setting)
  if turned != @chosen { sound.click(turned.setting(dial)) }
  @chosen = turned
  @phase = :planning
  keep_dials()
  update_address()
}

// Browsers refuse a flood of new addresses, so this waits for the dials to rest.
action update_address() {
  restart if running

  await sleep(300ms)
  address.show(@venue, @chosen)
}

pub fn nudge(dial: Dial, amount: Int) { turn(dial, @chosen.setting(dial) + amount) }

pub fn release_or_skip() {
  if @is_racing {
    finish()
  } else {
    @time = 0.0
    @phase = :racing
    address.show(@venue, @chosen)
  }
}

task play {
  run while @is_racing

  var last_frame = await Window.next_frame()
  while @time < playback.end(@footage) {
    now = await Window.next_frame()

    // A hidden tab gets no frames, so a long gap counts as a short one.
    later = playback.advance(@footage, @time, min(now - last_frame, 100.0) / 1000.0)
    make_noises(playback.tick_at(@footage, @time), playback.tick_at(@footage, later))
    play_to(later)
    last_frame = now
  }

  finish()
}

fn make_noises(from: Int, to: Int) {
  for cue in @moments {
    if from < cue.tick <= to { sound.announce(cue.kind) }
  }

  if steps_taken(to) > steps_taken(from) { sound.footstep() }
}

fn steps_taken(tick: Int) -> Int { @footage.frames[tick].bird.place.x / step_length }

fn finish() {
  play_to(playback.end(@footage))
  @last_try = @footage
  @phase = :finished
}

// Rosettes are won at the line, since the player may not stay for the rest of the film.
fn play_to(later: F64) {
  had_counted = @on_screen.finish == :counted
  @time = later
  if had_counted or @on_screen.finish != :counted { return }

  // A made course's aren't kept.
  :event(number) = @venue else return
  for rosette in @prizes {
    award = Award { event: number, rosette }
    @cabinet.change(it => it.add(award))
  }
}
