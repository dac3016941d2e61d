// The printer's inks, and the few shapes that everything is drawn with. Drawings are measured in
// millimeters, with y pointing down, and the camera scales them to the canvas.
import browser
import math { tau }
import ../space { Point, mm }

pub type Pen = CanvasRenderingContext2D
pub type Spot = (F64, F64)

pub const black = "#2a2233"
pub const cream = "#fff6df"
pub const red = "#d63c2f"
pub const blue = "#2668a8"
pub const teal = "#1f8a83"
pub const gold = "#f4b92e"
pub const pink = "#f4a99a"
pub const tin = "#c4c9cc"
pub const shade = "rgb(60 35 30 / 0.2)"

// The track is seen from above and a little ahead, so its far side is higher and further right.
pub const lean = 0.42
pub const tilt = 0.52

pub fn millimeters(length: Int) -> F64 { F64(length) / F64(mm) }

pub fn project(x: F64, y: F64, z: F64) -> Spot { (x + lean * y, -tilt * y - z) }

pub fn spot_of(place: Point) -> Spot {
  project(millimeters(place.x), millimeters(place.y), millimeters(place.z))
}

pub fn spot_below(place: Point) -> Spot { spot_of(Point { ..place, z: 0 }) }

pub fn blend(from: F64, to: F64, share: F64) -> F64 { from + (to - from) * share }

// Goes from 0 to 1 as `share` does, but starts and ends gently.
pub fn ease(share: F64) -> F64 {
  t = share.clamp(0.0, 1.0)
  t * t * (3.0 - 2.0 * t)
}

// A number from 0 to 1 that looks random, and is always the same for the same seed.
pub fn scatter(seed: Int) -> F64 { ((F64(seed) * 12.9898).sin() * 43758.5453).floor_mod(1.0) }

// Draws with the origin moved to `at`, and then puts the pen back as it was.
pub fn placed(pen: Pen, at: Spot, draw: fn()) {
  pen.save()
  pen.translate(at.0, at.1)
  draw()
  pen.restore()
}

pub fn clipped(pen: Pen, outline: [Spot], draw: fn()) {
  pen.save()
  path(pen, outline)
  pen.clip()
  draw()
  pen.restore()
}

// Draws flat on the ground around a place, with y running across the track.
pub fn on_ground(pen: Pen, place: Point, draw: fn()) {
  placed(pen, spot_below(place), () => {
    pen.transform(1, 0, lean, -tilt, 0, 0)
    draw()
  })
}

// Fills the current path, and outlines it if `edge` is more than 0.
pub fn paint(pen: Pen, color: Str, edge: F64 = 0.0) {
  pen.fill_style = color
  pen.fill()
  if edge > 0.0 { stroke(pen, black, edge) }
}

pub fn stroke(pen: Pen, color: Str, width: F64) {
  pen.stroke_style = color
  pen.line_width = width
  pen.stroke()
}

// Strokes the current path as a tube, with an outline.
pub fn tube(pen: Pen, color: Str, width: F64) {
  stroke(pen, black, width + 2.0)
  stroke(pen, color, width)
}

pub fn path(pen: Pen, spots: [Spot]) {
  pen.begin_path()
  for (x, y) in spots { pen.line_to(x, y) }
}

pub fn line(pen: Pen, spots: [Spot], color: Str, width: F64) {
  path(pen, spots)
  stroke(pen, color, width)
}

pub fn dashed(pen: Pen, spots: [Spot], color: Str, width: F64, dash: F64, gap: F64) {
  pen.save()
  pen.set_line_dash([dash, gap])
  line(pen, spots, color, width)
  pen.restore()
}

pub fn rod(pen: Pen, spots: [Spot], color: Str, width: F64) {
  path(pen, spots)
  tube(pen, color, width)
}

pub fn polygon(pen: Pen, spots: [Spot], color: Str, edge: F64 = 0.0) {
  path(pen, spots)
  pen.close_path()
  paint(pen, color, edge: edge)
}

pub fn circle(pen: Pen, at: Spot, radius: F64) {
  pen.begin_path()
  pen.arc(at.0, at.1, radius, 0, tau)
}

pub fn disc(pen: Pen, at: Spot, radius: F64, color: Str, edge: F64 = 0.0) {
  circle(pen, at, radius)
  paint(pen, color, edge: edge)
}

pub fn oval(pen: Pen, at: Spot, radii: Spot, color: Str, edge: F64 = 0.0, angle: F64 = 0.0) {
  pen.begin_path()
  pen.ellipse(at.0, at.1, radii.0, radii.1, angle, 0, tau)
  paint(pen, color, edge: edge)
}

pub fn box(pen: Pen, corner: Spot, size: Spot, radius: F64, color: Str, edge: F64 = 0.0) {
  pen.begin_path()
  pen.round_rect(corner.0, corner.1, size.0, size.1, radius)
  paint(pen, color, edge: edge)
}

// Writes a line of text with its middle at `at`.
pub fn write(pen: Pen, text: Str, at: Spot, size: F64, color: Str) {
  pen.font = "bold {size}px Georgia, 'Times New Roman', serif"
  pen.text_align = :center
  pen.text_baseline = :middle
  pen.fill_style = color
  pen.fill_text(text, at.0, at.1)
}
