import ../every_race { entry, first_to_break }
import ../space { Point }

const frames = [Frame { width: 1920.0, height: 700.0 }, Frame { width: 1100.0, height: 640.0 }]

// It has to be at least 20 mm inside the picture's edge.
fn is_in_view(place: Point, lens: Camera, frame: Frame) -> Bool {
  (x, y) = ink.spot_of(place)
  height = lens.width * frame.height / frame.width
  (x - lens.x).abs() <= lens.width / 2.0 - 20.0 and (y - lens.y).abs() <= height / 2.0 - 20.0
}

test "in every race that counts, the camera never loses the bird or the jockey" {
  set_time_limit(120s)
  expect first_to_break(it => {
    film = it.film()
    not film.counts() or frames.all(frame => film.frames.all(race => {
      lens = following(film, F64(race.tick), frame)
      is_in_view(race.bird.place, lens, frame) and is_in_view(race.jockey_place(), lens, frame)
    }))
  }) == none
}

test "a miss that's far past the line is in the picture" {
  film = entry(6, 24, -3, 10).film()
  race = film.frames[451]
  for frame in frames {
    lens = following(film, 451.0, frame)
    expect is_in_view(race.bird.place, lens, frame) and is_in_view(race.jockey_place(), lens, frame)
  }
}
