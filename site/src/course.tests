fn at(x: Int, y: Int, z: Int) -> Point { Point { x: x * mm, y: y * mm, z: z * mm } }

const yard = Course {
  bumps: [
    Bump { x: 100 * mm, right: -50 * mm, left: 50 * mm, size: 3 },
    Bump { x: 100 * mm, right: 0, left: 20 * mm, size: 5 },
  ],
  fences: [Fence { x: 200 * mm, height: 120 * mm }],
  haystacks: [Haystack { center: at(400, 0, 0), radius: 80 * mm, height: 100 * mm }],
  puddles: [Puddle { center: at(500, 0, 0), radius: 50 * mm }],
  awnings: [Awning { start: 700 * mm, end: 800 * mm, right: 0, left: 90 * mm, height: 150 * mm }],
}

test "a bump is felt once, only where it lies, and the larger of two is the one felt" {
  expect yard.bump_size(at(98, -50, 0), at(100, -50, 0)) == 3
  expect yard.bump_size(at(100, -50, 0), at(102, -50, 0)) == 0
  expect yard.bump_size(at(98, 51, 0), at(102, 51, 0)) == 0
  expect yard.bump_size(at(98, 10, 0), at(102, 10, 0)) == 5
}

test "hay lies on top of a puddle" {
  expect [319, 320, 470, 481, 551].map(x => yard.footing(at(x, 0, 0)))
    == [:tin, :hay, :hay, :puddle, :tin]
}

test "a fence stops a jockey who isn't above it" {
  expect yard.obstacle(at(198, 0, 120), at(202, 0, 120)) == some(:fence)
  expect yard.obstacle(at(198, 0, 1), at(202, 0, 1)) == some(:fence)
  expect yard.obstacle(at(198, 0, 121), at(202, 0, 121)) is none
}

test "halfway to its edge, a haystack has three quarters of its height" {
  expect yard.obstacle(at(400, 38, 74), at(400, 40, 74)) == some(:haystack)
  expect yard.obstacle(at(400, 38, 76), at(400, 40, 76)) is none
}

test "an awning is a trampoline from above, a trap from the side, and a roof from well below" {
  expect yard.awning_under(at(750, 40, 151), at(752, 40, 148)) is not none
  expect yard.awning_under(at(750, -1, 151), at(752, -1, 148)) is none
  expect yard.awning_under(at(750, 40, 148), at(752, 40, 151)) is none
  expect yard.obstacle(at(698, 40, 140), at(702, 40, 140)) == some(:awning)
  expect yard.obstacle(at(698, 40, 60), at(702, 40, 60)) is none
}
