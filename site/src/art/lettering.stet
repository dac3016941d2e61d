// Where the rule's numbers and the jolts' tags go, and how large they're set.
import ../course { finish_line, half_width }
import ../forecast { Jolt }
import ./ink { Spot, millimeters }

// A line of text, by its middle and the size of its type.
pub data Label { text: Text, at: Spot, size: F64 }

// A slip of paper with a jolt's figure on it. A string runs from `knot` to where the jolt comes.
pub data Tag { jolt: Jolt, size: F64, corner: Spot, extent: Spot, knot: Spot }

// The rule counts down to the finish, along the toy's front edge.
pub fn numbers(_shown_width: F64) -> List<Label> {
  var labels = List<Label>()
  for to_go in 0..=1300 by 100 {
    (x, y) = ink.project(millimeters(finish_line) - F64(to_go), -millimeters(half_width), 0)
    labels.push(Label { text: "{to_go}", at: (x, y + 21.0), size: 14.0 })
  }

  labels
}

pub fn tags(jolts: [Jolt], _shown_width: F64) -> List<Tag> {
  jolts.map(jolt => {
    (x, y) = ink.spot_below(jolt.place)
    Tag {
      jolt,
      size: 16.0,
      corner: (x - 39.0, y + 14.0),
      extent: (78.0, 24.0),
      knot: (x, y + 16.0),
    }
  })
}
