// The rules count in whole micrometers and hundredths of a second, so that a plan gives the same
// race in every browser.
pub const mm = 1000
pub const ticks_per_second = 100

// A place, or a movement in one tick. x runs toward the finish, y to the bird's left and z up.
pub data Point { x: Int = 0, y: Int = 0, z: Int = 0 }

pub fn Point.plus(self, step: Point) -> Point {
  Point { x: @x + step.x, y: @y + step.y, z: @z + step.z }
}

pub fn Point.minus(self, other: Point) -> Point {
  Point { x: @x - other.x, y: @y - other.y, z: @z - other.z }
}

// The square of the distance between two places, as seen from above.
pub fn Point.squared_gap(self, other: Point) -> Int {
  (@x - other.x) * (@x - other.x) + (@y - other.y) * (@y - other.y)
}

// Whether two places are within `reach` of each other, as seen from above.
pub fn Point.is_near(self, other: Point, reach: Int) -> Bool {
  spec along = @x - other.x
  spec across = @y - other.y
  claim result == (along * along + across * across <= reach * reach)

  @squared_gap(other) <= reach * reach
}

// Whether a move takes something forward over the line that lies across the track at `x`.
pub fn crosses(from: Point, to: Point, x: Int) -> Bool { from.x < x <= to.x }

expect Point { x: 3, y: 4, z: 99 }.is_near(Point {}, 5)
expect not Point { x: 4, y: 4 }.is_near(Point {}, 5)
expect crosses(Point { x: 4 }, Point { x: 5 }, 5) and not crosses(Point { x: 5 }, Point { x: 6 }, 5)
