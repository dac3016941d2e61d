// The two tin figures. Both face right.
import browser
import math { pi }
import ./ink { Pen, Spot }

const plumage = "#37304a"
const shanks = "#ee8d62"
const skin = "#f6c9a6"

pub data Ostrich {
  // Where the legs are in their cycle, and how widely they swing, from 0 to 1.
  stride: F64 = 0.0,
  swing: F64 = 0.0,
  key_angle: F64 = 0.0,
  head: Spot = upright_head,
}

pub const upright_head = (41.0, -97.0)
pub const ducked_head = (66.0, -55.0)

// Draws the bird with its feet at the origin, and the middle of its saddle 60 above that.
pub fn ostrich(pen: Pen, bird: Ostrich) {
  leg(pen, bird.stride + pi, bird.swing, "#c96c4c", 3)
  for i in 0..4 {
    angle = 0.85 - 0.33 * F64(i)
    middle = (-25.0 - 12.0 * angle.cos(), -47.0 - 12.0 * angle.sin())
    ink.oval(pen, middle, (13.0, 4.8), ink.cream, edge: 1.0, angle: angle)
  }

  neck(pen, bird.head)
  leg(pen, bird.stride, bird.swing, shanks, -3)
  ink.oval(pen, (0.0, -44.0), (29.0, 15.5), plumage, edge: 1.2)
  ink.oval(pen, (24.0, -51.0), (4.5, 8.0), ink.cream, edge: 1.0, angle: -0.7)
  for i in 0..3 {
    ink.oval(
      pen,
      (-13.0 + 2.0 * F64(i), -46.0 + 4.6 * F64(i)),
      (12.0, 2.8),
      ink.teal,
      edge: 0.6,
      angle: 0.12,
    )
  }

  saddle(pen)
  key(pen, bird.key_angle)
  ink.placed(pen, bird.head, () => head(pen))
}

fn leg(pen: Pen, stride: F64, swing: F64, color: Str, offset: F64) {
  foot = (offset + 21.0 * swing * stride.sin(), -1.5 - 11.0 * swing * max(stride.cos(), 0.0))
  knee = (0.5 * (foot.0 + offset) - 6.0, 0.5 * foot.1 - 16.0)
  ink.rod(pen, [(offset, -33.0), knee, foot, (foot.0 + 9.0, foot.1)], color, 2.6)
  ink.disc(pen, knee, 2.4, ink.tin, edge: 0.8)
}

fn neck(pen: Pen, to: Spot) {
  ink.path(pen, [(21.0, -47.0)])
  pen.bezier_curve_to(46, -54, to.0 - 10.0, ink.blend(to.1, -50.0, 0.4), to.0 - 2.0, to.1 + 1.0)
  ink.tube(pen, ink.pink, 5.5)
}

fn head(pen: Pen) {
  for i in 0..3 {
    ink.line(pen, [(-2.0, -5.0), (-7.0 + 3.5 * F64(i), -11.5)], ink.black, 1)
  }

  ink.polygon(pen, [(4.0, -3.0), (18.0, 1.5), (4.0, 4.5)], ink.gold, edge: 1.0)
  ink.oval(pen, (0.0, 0.0), (8.0, 6.5), ink.pink, edge: 1.0)
  ink.disc(pen, (1.5, -1.2), 3.6, "white", edge: 0.7)
  ink.disc(pen, (2.5, -1.2), 1.7, ink.black)
}

// The saddle is as long as the jockey's reach, so what looks like a landing is one.
fn saddle(pen: Pen) {
  ink.path(pen, [(-18.0, -63.5)])
  pen.quadratic_curve_to(0, -56, 18, -63.5)
  pen.bezier_curve_to(17, -45, -17, -45, -18, -63.5)
  ink.paint(pen, ink.red, edge: 1.0)
  ink.path(pen, [(-13.0, -58.0)])
  pen.quadratic_curve_to(0, -48, 13, -58)
  ink.stroke(pen, ink.gold, 1.2)
}

fn key(pen: Pen, angle: F64) {
  ink.placed(pen, (12.0, -39.0), () => {
    pen.rotate(angle)
    for x in [-6.0, 6.0] {
      ink.oval(pen, (x, 0.0), (5.6, 4.8), ink.gold, edge: 0.9)
      ink.disc(pen, (1.15 * x, 0.0), 1.8, plumage)
    }

    ink.disc(pen, (0.0, 0.0), 2.2, ink.tin, edge: 0.8)
  })
}

// `sprawl` goes from 0, for a racing crouch, to 1 for arms and legs flung out.
pub data Jockey { turn: F64 = 0.0, sprawl: F64 = 0.0 }

// Draws the jockey with the seat of his breeches at the origin.
pub fn jockey(pen: Pen, rider: Jockey) {
  pen.save()
  pen.translate(0, -10)
  pen.rotate(rider.turn)
  pen.translate(0, 10)

  shoulder = between((6.0, -19.0), (1.0, -21.0), rider.sprawl)
  far_hand = between((21.0, -13.0), (-14.0, -33.0), rider.sprawl)
  ink.rod(pen, [shoulder, far_hand], "#1c4f82", 3.6)
  ink.disc(pen, far_hand, 2.3, skin, edge: 0.8)
  booted_leg(
    pen,
    between((8.0, 0.0), (-8.0, 4.0), rider.sprawl),
    between((1.0, 9.0), (-18.0, 9.0), rider.sprawl),
  )

  ink.rod(pen, [(-1.0, -6.0), shoulder], ink.gold, 11)
  ink.line(pen, [(-4.0, -8.5), (shoulder.0 + 3.0, shoulder.1 + 3.0)], ink.red, 3.2)
  booted_leg(
    pen,
    between((9.0, -1.0), (11.0, -1.0), rider.sprawl),
    between((2.0, 9.0), (20.0, 6.0), rider.sprawl),
  )
  ink.placed(pen, (shoulder.0 + 3.0, shoulder.1 - 10.0), () => face(pen, rider.sprawl > 0.5))

  hand = between((22.0, -11.0), (20.0, -27.0), rider.sprawl)
  ink.rod(pen, [shoulder, between((12.0, -11.0), (11.0, -19.0), rider.sprawl), hand], ink.blue, 3.6)
  ink.disc(pen, hand, 2.3, skin, edge: 0.8)
  pen.restore()
}

fn between(from: Spot, to: Spot, share: F64) -> Spot {
  (ink.blend(from.0, to.0, share), ink.blend(from.1, to.1, share))
}

fn booted_leg(pen: Pen, knee: Spot, heel: Spot) {
  ink.rod(pen, [(-2.0, -4.0), knee], "white", 5.5)
  ink.rod(pen, [knee, heel, (heel.0 + 4.5, heel.1 + 0.5)], "#5a3524", 3.4)
}

fn face(pen: Pen, is_alarmed: Bool) {
  ink.disc(pen, (0.0, 0.0), 6.8, skin, edge: 1.0)
  ink.disc(pen, (-0.5, 2.4), 1.8, ink.pink)
  ink.disc(pen, (3.0, 0.2), 1.0, ink.black)
  ink.line(pen, [(2.0, 2.8), (4.0, 3.3), (7.8, 2.2)], "#5a3524", 1.6)
  if is_alarmed { ink.disc(pen, (3.6, 5.0), 1.4, ink.black) }

  pen.begin_path()
  pen.arc(0, -1.6, 7, pi, 0)
  pen.line_to(12.5, -1.0)
  pen.close_path()
  ink.paint(pen, ink.red, edge: 1.0)
}
