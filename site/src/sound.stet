// Every noise that the toy makes is a few sliding notes.
import browser
import storage
import ./cues { Cue }
import ./film { Film }
import ./playback
import ./space { mm }

const step_length = 44 * mm

// A note slides from one pitch to another, in hertz. Its times are in seconds.
data Note { from: F64, to: F64, length: F64, delay: F64 = 0.0, volume: F64 = 0.16 }

live muting = storage.slot("ostrich-muted", false)
pub live is_on = not @muting.value

// A browser allows sound only after a click or a key press, so this is made for the first note.
var audio: AudioContext? = none

pub fn toggle() { @muting.set(@is_on) }

// The ratchet rises in pitch as the spring tightens.
pub fn click(setting: Int) {
  play(Note { from: 1500.0 + 45.0 * F64(setting), to: 500.0, length: 0.035, volume: 0.12 })
}

// Makes the noises of the part of a film that's played between two times.
pub fn accompany(film: Film, moments: [Cue], start: F64, end: F64) {
  (from, to) = (playback.tick_at(film, start), playback.tick_at(film, end))
  for cue in moments {
    if from < cue.tick <= to { announce(cue.kind) }
  }

  if steps_taken(film, to) > steps_taken(film, from) { footstep() }
}

fn steps_taken(film: Film, tick: Int) -> Int { film.frames[tick].bird.place.x / step_length }

fn footstep() {
  play(Note { from: 900.0, to: 350.0, length: 0.025, volume: 0.05 })
}

fn announce(kind: cues.Kind) {
  for note in tune(kind) { play(note) }
}

table tune(kind: cues.Kind) -> List<Note> {
  :held                => [Note { from: 220.0, to: 130.0, length: 0.12 }]
  :thrown              => [Note { from: 320.0, to: 1300.0, length: 0.45 }]
  :bounced             => [Note { from: 110.0, to: 520.0, length: 0.35, volume: 0.25 }]
  :remounted           => chimes([1568.0, 2093.0])
  :ringed              => chimes([2637.0])
  :won                 => chimes([523.0, 659.0, 784.0, 1047.0, 784.0, 1047.0])
  :crashed or :flopped => [Note { from: 240.0, to: 50.0, length: 0.4, volume: 0.3 }]
}

fn chimes(pitches: [F64]) -> List<Note> {
  List.filled_by(pitches.size, i => Note {
    from: pitches[i],
    to: pitches[i],
    length: 0.45,
    delay: 0.1 * F64(i),
  })
}

fn play(note: Note) {
  if not @is_on { return }
  if @audio is none and window.supports("AudioContext") { @audio = AudioContext() }
  context = @audio else return

  start = context.current_time + note.delay
  end = start + note.length
  tone = OscillatorNode(context, type: :triangle)
  tone.frequency.set_value_at_time(note.from, start)
  tone.frequency.exponential_ramp_to_value_at_time(note.to, end)
  loudness = GainNode(context)
  loudness.gain.set_value_at_time(note.volume, start)
  loudness.gain.exponential_ramp_to_value_at_time(0.002, end)
  tone.connect(loudness)
  loudness.connect(context.destination)
  tone.start(start)
  tone.stop(end)
}
