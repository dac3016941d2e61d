import ../bird { Bird }
import ../every_race { entry, first_to_break }
import ../film { Film }
import ../made
import ../plan { Plan }

test "the bird has track under it when it ends 786 mm past the line" {
  place = entry(6, 24, -3, 10).film().ending().bird.place
  expect millimeters(place.x - finish_line).ceil() == 786.0
  expect millimeters(place.x) < end
}

// Its feet swing up to 35 mm ahead of its middle, and behind it.
test "in every race, the bird has track under its feet from first to last" {
  set_time_limit(120s)
  expect first_to_break(it => it.film().frames.all(race => {
    (x, y) = (millimeters(race.bird.place.x), millimeters(race.bird.place.y))
    start <= x - 35.0 and x + 35.0 <= end and y.abs() <= side
  })) == none
}

const flat_out = Plan { clicks: 24, heading: 0, grip: 1 }

test "the bird has track under it when a made course takes it 991 mm past the line" {
  place = Film(made.on_bare_track([made.bump(100, 6)]).course(), flat_out).ending().bird.place
  expect millimeters(place.x - finish_line).ceil() == 991.0
  expect millimeters(place.x) + 35.0 <= end
}

// A rider, hay, water or another heading would only hold it back.
test "on any course, the track is longer than a whole spring can take the bird" {
  var alone = Bird(flat_out)
  while not alone.has_run_down() { alone = alone.after_stride(:tin, false) }
  expect millimeters(alone.place.x) + 35.0 <= end
}
