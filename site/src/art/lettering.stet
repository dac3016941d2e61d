// Where the rule's numbers and the jolts' tags go, and how large they're set. They grow when the
// picture is shown small, so that they can still be read.
import ../course { finish_line, half_width }
import ../forecast { Forecast, Jolt }
import ./camera
import ./ink { Spot, millimeters }

const least_pixels = 10.0

// There's no room under the track for larger type. It's enough for a window of 320 pixels.
const largest_size = 58.0

pub const usual_number_size = 14.0
pub const usual_tag_size = 16.0

// The rule's numbers start here, below its marks.
const numbers_top = ink.project(0, -millimeters(half_width), 0).1 + 14.0

// Anything above this is clear of the track, and of the pair as they wait at the start.
const skyline = -135.0

// A line of text, by its middle and the size of its type.
pub data Label { text: Text, at: Spot, size: F64 }

// A slip of paper with a jolt's figure on it. A string runs from `knot` to where the jolt comes.
pub data Tag { jolt: Jolt, size: F64, corner: Spot, extent: Spot, knot: Spot }

fn legible(usual_size: F64, shown_width: F64) -> F64 {
  (least_pixels * camera.resting_width / shown_width).ceil().clamp(usual_size, largest_size)
}

pub fn number_size(shown_width: F64) -> F64 { legible(usual_number_size, shown_width) }

// The rule counts down to the finish, along the toy's front edge.
pub fn numbers(shown_width: F64) -> List<Label> {
  size = number_size(shown_width)
  step = if size <= 28.0 { 100 } else { 200 }
  List.filled_by(1300 / step + 1, i => {
    x = ink.project(millimeters(finish_line) - F64(step * i), -millimeters(half_width), 0).0
    Label { text: "{step * i}", at: (x, numbers_top + size / 2.0), size }
  })
}

// A tag hangs below its jolt. If it would cover a number or another tag there, or has grown and
// would hide the track, it flies from a pole instead. It flies backward, away from the chalked
// flight, and above any earlier one.
pub fn tags(chalk: Forecast, shown_width: F64) -> List<Tag> {
  size = legible(usual_tag_size, shown_width)
  extent = (78.0 * size / usual_tag_size, 24.0 * size / usual_tag_size)
  var placed = List<Tag>(), foot = skyline
  for jolt in chalk.jolts {
    (x, y) = ink.spot_below(jolt.place)
    below = (x - extent.0 / 2.0, y + 14.0)
    is_taken = placed.any(tag => {
      (tag.corner.0 - below.0).abs() < extent.0 and (tag.corner.1 - below.1).abs() < extent.1
    })

    if size == usual_tag_size and below.1 + extent.1 <= numbers_top and not is_taken {
      placed.push(Tag { jolt, size, corner: below, extent, knot: (x, below.1) })
    } else {
      // A steep flight pushes it further back, or up if it's at the picture's edge.
      climb = chalk.flight.map(ink.spot_of).filter(spot => spot.1 < foot)
      var right = x + size / 2.0
      if climb.first() is some(spot) { right = min(right, spot.0 - 1.0) }
      left = max(right - extent.0, camera.leftmost_x + 8.0)
      for spot in climb {
        if spot.0 <= left + extent.0 { foot = min(foot, spot.1 - 1.0) }
      }

      corner = (left, foot - extent.1)
      placed.push(Tag { jolt, size, corner, extent, knot: (x, foot) })
      foot = corner.1 - size / 4.0
    }
  }

  placed
}
