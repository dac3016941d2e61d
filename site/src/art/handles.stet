// Where each piece of a made course can be taken hold of, and where a drag then takes it.
import browser
import math { tau }
import ../layout { Layout }
import ../piece { Kind, Piece }
import ./ink { Pen, Spot, millimeters, project }
import ./track

// Roughly what a piece covers in the picture. It's convex, and runs counterclockwise.
fn outline(it: Piece) -> List<Spot> {
  (x, y) = (millimeters(layout.foot(it).x), F64(it.across))
  (end, left) = (x + F64(it.length), y + F64(it.width))
  (radius, top) = (F64(it.radius), F64(it.height))
  match it.kind {
    :bump => {
      half = 6.0 + 2.2 * F64(it.size)
      track.patch(x - half - 4.0, x + half, y, left)
    }
    :fence => [project(x, -150, 0), project(x, 150, 0), project(x, 150, top), project(x, -150, top)]
    :haystack => around((out, up) => {
      project(
        x + 1.1 * radius * out,
        y,
        if up > 0.0 { 1.08 * top * up } else { 0.52 * radius * up },
      )
    })
    :puddle => around((out, back) => project(x + radius * out, y + radius * back, 0))
    :awning => [
      project(x, y, top - 26.0), project(end, y, top - 26.0), project(end, left, top - 26.0),
      project(end, left, top), project(x, left, top), project(x, y, top),
    ]
    // This takes in its balloon.
    :ring => around((out, up) => project(x + 28.0 * out, y, top + 38.0 + 62.0 * up))
  }
}

fn around(spot_at: fn(F64, F64) -> Spot) -> List<Spot> {
  List.filled_by(24, i => spot_at((tau * F64(i) / 24.0).cos(), (tau * F64(i) / 24.0).sin()))
}

pub fn draw_chosen(pen: Pen, it: Piece) {
  var edge = outline(it)
  edge.push(edge[0])
  ink.line(pen, edge, "white", 6)
  ink.dashed(pen, edge, ink.blue, 3, 8, 7)
}

// How far a spot is outside a piece's outline, which is 0 if it's inside.
fn distance(it: Piece, at: Spot) -> F64 {
  corners = outline(it)
  var gaps = List<F64>(), is_inside = true
  for i, from in corners {
    to = corners[(i + 1) % corners.size]
    (run, rise, x, y) = (to.0 - from.0, to.1 - from.1, at.0 - from.0, at.1 - from.1)
    share = ((x * run + y * rise) / (run * run + rise * rise)).clamp(0.0, 1.0)
    gaps.push((x - share * run).hypot(y - share * rise))
    if run * y - rise * x > 0.0 { is_inside = false }
  }

  if is_inside { 0.0 } else { gaps.min() else panic("an outline has corners") }
}

// A thin thing is harder to hit, so it wins where two overlap.
table rank(kind: Kind) -> Int {
  :ring                => 0
  :bump                => 1
  :haystack or :awning => 2
  :fence               => 3
  :puddle              => 4
}

// The positions in the list of the pieces that are within `reach` of a spot.
pub fn near(made: Layout, at: Spot, reach: F64) -> List<Int> {
  List.filled_by(made.pieces.size, i => i).filter(i => distance(made.pieces[i], at) <= reach)
}

// A press takes the nearest piece. The chosen one gets the benefit of the doubt, so that it can be
// drawn out of a heap.
pub fn pressed(made: Layout, at: Spot, reach: F64, chosen: Int) -> Int? {
  near(made, at, reach).min_by(i => {
    gap = distance(made.pieces[i], at) - if i == chosen { reach / 2.0 } else { 0.0 }
    (gap.round().to_int_clamped(), rank(made.pieces[i].kind))
  })
}

// A piece slides over the ground. If it can go no further across, it still keeps level with the
// pointer along the track.
pub fn dragged(it: Piece, shift: Spot) -> Piece {
  aside = it.moved(0, (-shift.1 / ink.tilt).round().to_int_clamped())
  aside.moved((shift.0 - ink.lean * F64(aside.across - it.across)).round().to_int_clamped(), 0)
}
