// The tin track, and whatever lies flat on it.
import browser
import math { pi }
import ../course { Bump, Course, Puddle, finish_line, half_width }
import ./ink { Pen, Spot, millimeters, project }
import ./lettering

const start = -75.0

// The bird runs on for as long as the jockey flies, and a made course can keep him up for a long
// time. So the track goes further than a whole spring could take the bird, even with no rider.
pub const end = millimeters(finish_line) + 1900.0

const side = millimeters(half_width)

pub fn draw(pen: Pen, course: Course, shown_width: F64) {
  ink.polygon(pen, patch(start, end, -side, side), "#efd7a2", edge: 1.5)
  for lane in 0..3 {
    y = -100.0 + 100.0 * F64(lane)
    ink.polygon(pen, patch(start, end, y, y + 49.0), "#e9cc90")
  }

  ink.polygon(pen, patch(-3.0, 3.0, -side, side), ink.cream)
  checkers(pen)
  ink.rod(pen, [project(start, side, 4), project(end, side, 4)], ink.cream, 4)
  within_sides(pen, () => {
    for puddle in course.puddles { draw_puddle(pen, puddle) }
  })

  for bump in course.bumps { draw_bump(pen, bump) }
  apron(pen, shown_width)
}

// A rectangle that lies level, at a height of `z`.
pub fn patch(from: F64, to: F64, right: F64, left: F64, z: F64 = 0.0) -> List<Spot> {
  [project(from, right, z), project(to, right, z), project(to, left, z), project(from, left, z)]
}

// Draws what lies flat, and leaves out any of it that would spill over the track's sides.
pub fn within_sides(pen: Pen, draw_flat: fn()) {
  ink.clipped(pen, patch(start, end, -side, side), draw_flat)
}

// Draws what stands up, and leaves out any of it that would hang over the rule.
pub fn behind_rule(pen: Pen, draw_upright: fn()) {
  corners = [
    project(start, -side, 0),
    project(end, -side, 0),
    project(end, -side, 999),
    project(start, -side, 999),
  ]
  ink.clipped(pen, corners, draw_upright)
}

fn checkers(pen: Pen) {
  for column in 0..2 {
    for row in 0..20 {
      (x, y) = (millimeters(finish_line) + 12.0 * F64(column), -side + 15.0 * F64(row))
      color = if (column + row) % 2 == 0 { ink.black } else { ink.cream }
      ink.polygon(pen, patch(x, x + 12.0, y, y + 15.0), color)
    }
  }
}

fn draw_puddle(pen: Pen, puddle: Puddle) {
  radius = millimeters(puddle.radius)
  ink.on_ground(pen, puddle.center, () => {
    ink.disc(pen, (0.0, 0.0), radius + 4.0, "#c9a469")
    ink.disc(pen, (0.0, 0.0), radius, "#69b4cf", edge: 1.2)
    for ring in 1..=3 {
      pen.begin_path()
      pen.arc(0, 0, radius * F64(ring) / 4.0, F64(ring) * 1.9, F64(ring) * 1.9 + 1.2 * pi)
      ink.stroke(pen, "#b5e0ea", 3)
    }
  })
}

// A bump is a half round bar, striped from its far end to its near one.
fn draw_bump(pen: Pen, bump: Bump) {
  (x, radius) = (millimeters(bump.x), 1.0 + 2.2 * F64(bump.size))
  (right, left) = (millimeters(bump.right), millimeters(bump.left))
  stripes = ((left - right) / 27.0).to_int_clamped(1, 99)
  for i in 0..stripes {
    far = project(x, ink.blend(left, right, F64(i) / F64(stripes)), 0)
    near = project(x, ink.blend(left, right, F64(i + 1) / F64(stripes)), 0)
    pen.begin_path()
    pen.arc(far.0, far.1, radius, 1.22 * pi, 0)
    pen.arc(near.0, near.1, radius, 0, 1.22 * pi, counterclockwise: true)
    pen.close_path()
    ink.paint(pen, if i % 2 == 0 { ink.gold } else { "#4b4152" }, edge: 1.0)
  }

  cap = project(x, right, 0)
  pen.begin_path()
  pen.arc(cap.0, cap.1, radius, pi, 0)
  pen.close_path()
  ink.paint(pen, ink.tin, edge: 1.0)
}

// The toy's front edge has a rule printed on it, which counts down to the finish.
fn apron(pen: Pen, shown_width: F64) {
  (x, y) = project(start, -side, 0)
  (near, far) = (project(end, -side, 0), project(end, side, 0))
  size = lettering.number_size(shown_width)
  depth = 22.0 + size
  ink.box(pen, (x - 6.0, y + depth - 6.0), (end - start + 22.0, 14.0), 7, ink.shade)
  ink.polygon(
    pen,
    [near, far, (far.0, far.1 + depth), (near.0, near.1 + depth)],
    "#9c2a25",
    edge: 1.5,
  )
  ink.box(pen, (x, y), (end - start, depth), 1, ink.red, edge: 1.5)
  ink.line(pen, [(x + 3.0, y + depth - 4.0), (near.0 - 3.0, y + depth - 4.0)], ink.gold, 1.5)
  for mark in 0..=65 {
    along = project(millimeters(finish_line) - 20.0 * F64(mark), -side, 0).0
    is_major = mark % 5 == 0
    ink.line(
      pen,
      [(along, y + 2.0), (along, y + (if is_major { 11.0 } else { 6.0 }))],
      ink.cream,
      1.2 * size / lettering.usual_number_size,
    )
  }

  for number in lettering.numbers(shown_width) {
    ink.write(pen, number.text, number.at, number.size, ink.cream)
  }

  for rivet in [x + 16.0, near.0 - 16.0] {
    ink.disc(pen, (rivet, y + depth / 2.0 - 1.0), 4, ink.tin, edge: 1.0)
  }
}
