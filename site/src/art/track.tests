import ../every_race { entry }

test "the bird has track under it when it ends 786 mm past the line" {
  place = entry(6, 24, -3, 10).film().ending().bird.place
  expect millimeters(place.x - finish_line).ceil() == 786.0
  expect millimeters(place.x) < end
}
