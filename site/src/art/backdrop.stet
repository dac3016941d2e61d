// The fairground that's printed on the toy's back wall.
import browser
import math { pi, tau }
import ../venue { Venue }
import ./ink { Pen, Spot }
import ./track

const left = -400.0
const right = track.end + 240.0
const horizon = -120.0

data Sky { high: Text, low: Text, sun: Spot, hills: Text }

// The day wears on from the first event to the last, and made courses are run in the evening.
table sky_for(venue: Venue) -> Sky {
  :event(1..=2) => Sky { high: "#7cc6cf", low: "#fdf0c8", sun: (60.0, -330.0), hills: "#a3cba4" }
  :event(3..=4) => Sky { high: "#62b2dc", low: "#e6f4e0", sun: (820.0, -380.0), hills: "#97c6a8" }
  :event(5..=6) => Sky { high: "#8fbfc0", low: "#ffdf9c", sun: (1060.0, -330.0), hills: "#b7c48e" }
  else          => Sky { high: "#9a94c9", low: "#ffc796", sun: (1130.0, -230.0), hills: "#b9a5a6" }
}

// Each venue has clouds and hills of its own.
table scenery_seed(venue: Venue) -> Int {
  :event(number) => number
  :workshop      => 9
  :guest         => 10
}

// The far layers slide with the camera, which is `pan` from its resting place, to look distant.
pub fn draw(pen: Pen, venue: Venue, pan: F64) {
  (sky, seed) = (sky_for(venue), scenery_seed(venue))
  air = pen.create_linear_gradient(0, -520, 0, horizon)
  air.add_color_stop(0, sky.high)
  air.add_color_stop(1, sky.low)
  pen.fill_style = air
  pen.fill_rect(left, -1400, right - left, 1400)

  ink.placed(pen, (pan * 0.45, 0.0), () => {
    sun(pen, sky.sun)
    for i in 0..6 { cloud(pen, i + 7 * seed) }
  })

  ink.placed(pen, (pan * 0.25, 0.0), () => hills(pen, sky.hills, 62.0, F64(seed)))
  hills(pen, "#84b678", 26.0, F64(seed) + 2.0)
  ink.box(pen, (left, horizon), (right - left, 700.0), 0, "#6da35f")
  fairground(pen)
}

fn sun(pen: Pen, at: Spot) {
  ink.placed(pen, at, () => {
    for _ in 0..14 {
      pen.rotate(tau / 14.0)
      ink.polygon(pen, [(0.0, 0.0), (2400.0, -240.0), (2400.0, 240.0)], "rgb(255 250 225 / 0.13)")
    }

    ink.disc(pen, (0.0, 0.0), 44, "rgb(255 246 210 / 0.6)")
    ink.disc(pen, (0.0, 0.0), 34, "#ffdf7e")
  })
}

fn cloud(pen: Pen, seed: Int) {
  x = -100.0 + 290.0 * F64(seed % 6) + 120.0 * ink.scatter(seed)
  ink.placed(pen, (x, -270.0 - 150.0 * ink.scatter(seed + 50)), () => {
    size = 0.7 + 0.5 * ink.scatter(seed + 90)
    pen.scale(size, size)
    pen.begin_path()
    pen.arc(-34, 0, 17, pi, 0)
    pen.arc(-6, 0, 29, pi, 0)
    pen.arc(27, 0, 20, pi, 0)
    pen.arc(48, 0, 11, pi, 0)
    ink.paint(pen, "rgb(255 251 238 / 0.8)")
  })
}

fn hills(pen: Pen, color: Str, height: F64, phase: F64) {
  var outline: List<Spot> = [(right, horizon + 1.0), (left, horizon + 1.0)]
  for step in 0..=((right - left) / 20.0).ceil().to_int_clamped() {
    x = left + 20.0 * F64(step)
    swell = 1.0 + 0.4 * (x / 150.0 + phase).sin() + 0.2 * (x / 67.0 + 3.0 * phase).sin()
    outline.push((x, horizon - height * swell))
  }

  ink.polygon(pen, outline, color)
}

fn fairground(pen: Pen) {
  for i, x in [
    -120.0, -75.0, 235.0, 270.0, 520.0, 700.0, 735.0, 985.0, 1460.0, 1720.0, 1765.0, 2080.0,
  ] {
    ink.placed(pen, (x, horizon + 4.0), () => tree(pen, 13.0 + 6.0 * ink.scatter(i)))
  }

  for (x, color) in [
    (40.0, "#dd8672"), (125.0, "#79a5bd"), (610.0, "#e2b765"), (880.0, "#dd8672"),
  ] {
    ink.placed(pen, (x, horizon + 6.0), () => tent(pen, color))
  }

  ink.placed(pen, (1050.0, horizon + 8.0), () => grandstand(pen))
}

fn tree(pen: Pen, size: F64) {
  ink.line(pen, [(0.0, 0.0), (0.0, -size)], "#7d7355", 4)
  ink.oval(pen, (0.0, -1.8 * size), (size, 1.25 * size), "#55936a")
  ink.oval(pen, (-0.25 * size, -2.05 * size), (0.55 * size, 0.75 * size), "#67a474")
}

fn tent(pen: Pen, color: Str) {
  for i in 0..6 {
    x = -33.0 + 11.0 * F64(i)
    stripe = if i % 2 == 0 { color } else { "#f8eed6" }
    ink.polygon(
      pen,
      [(x, 0.0), (x, -26.0), (0.0, -56.0), (x + 11.0, -26.0), (x + 11.0, 0.0)],
      stripe,
    )
  }

  ink.polygon(pen, [(-8.0, 0.0), (0.0, -22.0), (8.0, 0.0)], "#75606a")
  ink.polygon(pen, [(0.0, -55.0), (0.0, -70.0), (14.0, -65.0), (1.5, -61.0)], color)
}

fn grandstand(pen: Pen) {
  coats = ["#dd8672", "#79a5bd", "#e2b765", "#f8eed6"]
  ink.box(pen, (0.0, -72.0), (252.0, 72.0), 0, "#75606a")
  for row in 0..3 {
    y = -44.0 + 15.0 * F64(row)
    for seat in 0..17 {
      seed = 17 * row + seat
      x = 10.0 + 14.0 * F64(seat) + 4.0 * F64(row % 2) + 3.0 * ink.scatter(seed)
      ink.disc(pen, (x, y + 2.0), 6, coats[(ink.scatter(seed + 9) * 4.0).to_int_clamped(0, 3)])
      ink.disc(pen, (x, y - 6.0), 3.6, if seed % 3 == 0 { "#b98463" } else { "#efc3a2" })
    }

    ink.box(pen, (0.0, y + 3.0), (252.0, 11.0), 0, "#dcc9a5")
  }

  for i in 0..14 {
    x = -7.0 + 19.0 * F64(i)
    stripe = if i % 2 == 0 { "#dd8672" } else { "#f8eed6" }
    ink.box(pen, (x, -86.0), (19.0, 16.0), 0, stripe)
    ink.disc(pen, (x + 9.5, -70.0), 9.5, stripe)
  }
}
