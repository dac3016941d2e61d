fn after_strides(plan: Plan, count: Int, footing: Footing, is_laden: Bool) -> Bird {
  var bird = Bird(plan)
  for _ in 0..count { bird = bird.after_stride(footing, is_laden) }
  bird
}

const straight = Plan { clicks: 12, heading: 0, grip: 1 }

test "the first stride is a twelfth of the pace" {
  // Twelve clicks are 300 ticks, for a pace of 1700 + 6 × 300 = 3500.
  expect after_strides(straight, 1, :tin, true).place == Point { x: 291 }
  expect after_strides(straight, 1, :tin, false).place == Point { x: 422 }
  expect after_strides(straight, 1, :puddle, true).place == Point { x: 175 }
  expect after_strides(straight, 1, :hay, true).place == Point { x: 116 }
}

test "a click lasts a quarter of a second" {
  clicks = [0, 24, 25, 299, 300].map(n => after_strides(straight, n, :tin, true).clicks_left())
  expect clicks == [12, 12, 11, 1, 0]
}

test "a heading of 10 degrees goes 17.6 to the left for every 100 forward" {
  place = after_strides(Plan { ..straight, heading: 10 }, 100, :tin, true).place
  expect place.y * 1000 / place.x == 176
}

test "the bird stays between the rails, never goes backward, and runs down" (
  plan: Plan,
  footing: Footing,
  is_laden: Bool,
) {
  var bird = Bird(plan)
  for _ in 0..800 {
    next = bird.after_stride(footing, is_laden)
    expect next.place.y.abs() <= lane_limit and next.place.x >= bird.place.x
    bird = next
  }

  expect bird.has_run_down()
}
