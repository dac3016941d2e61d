// Which part of the toy the canvas shows.
import browser
import ./ink { Pen, Spot }

// A canvas's size in pixels.
pub data Frame { width: F64, height: F64 }

// The camera looks at a spot, and takes in `width` millimeters from side to side.
pub data Camera { x: F64, y: F64, width: F64 }

const resting_x = 672.0
const resting_width = 1660.0
const lowest_y = 150.0

// The whole course, with the front of the toy near the bottom of the picture.
pub fn overview(frame: Frame) -> Camera {
  height = resting_width * frame.height / frame.width
  Camera { x: resting_x, y: lowest_y - height / 2.0, width: resting_width }
}

pub fn Camera.pan(self) -> F64 { @x - resting_x }

pub fn Camera.aim(self, pen: Pen, frame: Frame) {
  scale = frame.width / @width
  pen.set_transform(
    scale,
    0,
    0,
    scale,
    frame.width / 2.0 - @x * scale,
    frame.height / 2.0 - @y * scale,
  )
  pen.line_cap = :round
  pen.line_join = :round
}

// The heading, in degrees, from the start to the ground that's drawn at a pixel of the overview.
pub fn heading_toward(pixel: Spot, frame: Frame) -> F64 {
  lens = overview(frame)
  scale = lens.width / frame.width
  across = -(lens.y + (pixel.1 - frame.height / 2.0) * scale) / ink.tilt
  along = lens.x + (pixel.0 - frame.width / 2.0) * scale - ink.lean * across

  // Near the start, or behind it, the smallest movement would swing the bird right round.
  across.atan2(max(along, 150.0)).to_degrees()
}
