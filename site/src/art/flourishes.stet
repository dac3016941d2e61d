// The comic-strip noises and the confetti.
import browser
import math { tau }
import ../cues { Cue }
import ./ink { Pen }

const burst_ticks = 55.0

table noise(kind: cues.Kind) -> Str {
  :held      => "Hup!"
  :thrown    => "POP!"
  :bounced   => "BOING!"
  :remounted => "CLINK!"
  :crashed   => "OOF!"
  :flopped   => "CLONK!"
  :won       => "HURRAH!"
  :ringed    => "TING!"
}

pub fn draw(pen: Pen, moments: [Cue], time: F64) {
  for cue in moments {
    age = (time - F64(cue.tick)) / burst_ticks
    if age < 0.0 or age >= 1.0 { continue }

    (x, y) = ink.spot_of(cue.place)
    if cue.kind == :won { ink.placed(pen, (x, y), () => confetti(pen, age)) }
    ink.placed(pen, (x - 62.0, y - 48.0 - 12.0 * age), () => burst(pen, cue.kind, age))
  }
}

fn burst(pen: Pen, kind: cues.Kind, age: F64) {
  size = 0.5 + 0.5 * ink.ease(age * 12.0)
  pen.global_alpha = min(4.0 * (1.0 - age), 1.0)
  pen.scale(size, size)
  pen.rotate(-0.14)
  points = List.filled_by(24, i => {
    (angle, reach) = (tau * F64(i) / 24.0, if i % 2 == 0 { 1.0 } else { 0.76 })
    (46.0 * reach * angle.cos(), 25.0 * reach * angle.sin())
  })

  is_good = kind is :remounted | :won | :ringed
  ink.polygon(pen, points, if is_good { ink.gold } else { ink.cream }, edge: 1.2)
  ink.write(pen, noise(kind), (0.0, 1.0), 13, if is_good { ink.black } else { ink.red })
}

fn confetti(pen: Pen, age: F64) {
  pen.global_alpha = min(4.0 * (1.0 - age), 1.0)
  for i in 0..70 {
    x = 420.0 * (ink.scatter(i) - 0.5) * age
    y = -(160.0 + 340.0 * ink.scatter(i + 70)) * age + 260.0 * age * age
    color = [ink.red, ink.gold, ink.blue, ink.cream][i % 4]
    ink.oval(pen, (x, y), (4.5, 2.0), color, angle: F64(i) + 9.0 * age)
  }
}
