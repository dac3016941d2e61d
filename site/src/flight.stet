// The jockey in the air.
import ./course { Course }
import ./space { Point }

const gravity = 50

pub data Flight { place: Point, velocity: Point }

// The flight one tick later, if nothing is in the way. Only gravity and awnings act on it.
pub fn Flight.after_tick(self, course: Course) -> Flight {
  claim result.velocity.x == @velocity.x and result.velocity.y.abs() == @velocity.y.abs()

  // He falls freely, unless he comes down on an awning from above, and that gives back no more
  // speed than it's met with.
  spec falling = Point { ..@velocity, z: @velocity.z - 50 }
  claim result == Flight { place: @place.plus(falling), velocity: falling }
    or any cloth in course.awnings {
      @place.z + falling.z < cloth.height <= @place.z
        and result.place == Point { ..@place.plus(falling), z: cloth.height }
        and cloth.start <= result.place.x <= cloth.end
        and cloth.right <= result.place.y <= cloth.left
        and 0 <= result.velocity.z <= -falling.z
    }

  velocity = Point { ..@velocity, z: @velocity.z - gravity }
  place = @place.plus(velocity)
  awning = course.awning_under(@place, place) else return Flight { place, velocity }

  is_leaving_track = (place.y > 0) == (velocity.y > 0)
  sideways = if awning.is_blue and is_leaving_track { -velocity.y } else { velocity.y }
  Flight {
    place: Point { ..place, z: awning.height },
    velocity: Point { x: velocity.x, y: sideways, z: -velocity.z * 9 / 10 },
  }
}
