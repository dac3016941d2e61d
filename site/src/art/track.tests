import ../every_race { entry, first_to_break }

test "the bird has track under it when it ends 786 mm past the line" {
  place = entry(6, 24, -3, 10).film().ending().bird.place
  expect millimeters(place.x - finish_line).ceil() == 786.0
  expect millimeters(place.x) < end
}

// Its feet swing up to 35 mm ahead of its middle, and behind it.
test "in every race, the bird has track under its feet from first to last" {
  set_time_limit(120s)
  expect first_to_break(it => it.film().frames.all(race => {
    (x, y) = (millimeters(race.bird.place.x), millimeters(race.bird.place.y))
    start <= x - 35.0 and x + 35.0 <= end and y.abs() <= side
  })) == none
}
