// Plays the film of the race that's on the dials, and knows how far it has got.
import ./address
import ./cabinet
import ./cues
import ./dials
import ./film { Film }
import ./game
import ./playback
import ./rosettes
import ./sound

pub type Phase = planning | racing | finished

pub var phase = Phase.planning

// How far the film has played, in ticks.
pub var time = 0.0

// The last race that was run to its end in this event, which leaves a ghost.
pub var last_try: Film? = none

pub live footage = Film(game.fixture.course, dials.plan)
live moments = cues.of(@footage, game.fixture.ring)
pub live is_racing = @phase == :racing
live on_screen = @footage.frames[playback.tick_at(@footage, @time)]
pub live clicks_left = @on_screen.bird.clicks_left()
pub live prizes = rosettes.earned(@footage, game.fixture.ring)

// Once the player has seen a race count in an event, its rosettes are in the cabinet, whatever
// happens next.
tested claim if game.venue is :event(number)
    and @phase != :planning
    and @on_screen.finish == :counted {
  @prizes.all(rosette => cabinet.won_in(number).has(rosette))
}

pub fn release_or_skip() {
  if @is_racing {
    finish()
  } else {
    @time = 0.0
    @phase = :racing
    address.show()
  }
}

// Calls off a race, or puts its results away.
pub fn return_to_start() { @phase = :planning }

pub fn forget_last_try() {
  @last_try = none
  return_to_start()
}

task play {
  run while @is_racing

  var last_frame = await Window.next_frame()
  while @time < playback.end(@footage) {
    now = await Window.next_frame()

    // A hidden tab gets no frames, so a long gap counts as a short one.
    later = playback.advance(@footage, @time, min(now - last_frame, 100.0) / 1000.0)
    sound.accompany(@footage, @moments, @time, later)
    play_to(later)
    last_frame = now
  }

  finish()
}

fn finish() {
  play_to(playback.end(@footage))
  @last_try = @footage
  @phase = :finished
}

// Rosettes are won at the line, since the player may not stay for the rest of the film. A made
// course's aren't kept.
fn play_to(later: F64) {
  had_counted = @on_screen.finish == :counted
  @time = later
  if had_counted or @on_screen.finish != :counted { return }
  if game.venue is :event(number) { cabinet.add(number, @prizes) }
}
