import ../course { Course }
import ../every_race { entry, first_to_break }
import ../made
import ../model
import ../plan { Plan }
import ../space { Point }
import ./pose { Pose }

const frames = Format.all.map(format => format.frame)

// It has to be at least 20 mm inside the picture's edge.
fn is_in_view(place: Point, lens: Camera, frame: Frame) -> Bool {
  (x, y) = ink.spot_of(place)
  height = lens.width * frame.height / frame.width
  (x - lens.x).abs() <= lens.width / 2.0 - 20.0 and (y - lens.y).abs() <= height / 2.0 - 20.0
}

test "in every race that counts, the camera never loses the bird or the jockey" {
  set_time_limit(120s)
  expect first_to_break(it => {
    film = it.film()
    not film.counts() or frames.all(frame => film.frames.all(race => {
      lens = following(film, F64(race.tick), frame)
      is_in_view(race.bird.place, lens, frame) and is_in_view(race.jockey_place(), lens, frame)
    }))
  }) == none
}

test "a miss that's far past the line is in the picture" {
  film = entry(6, 24, -3, 10).film()
  race = film.frames[451]
  for frame in frames {
    lens = following(film, 451.0, frame)
    expect is_in_view(race.bird.place, lens, frame) and is_in_view(race.jockey_place(), lens, frame)
  }
}

// Whether the picture holds a box around a place, from one corner to the opposite one.
fn shows_box(place: Point, from: Spot, to: Spot, lens: Camera, frame: Frame) -> Bool {
  (x, y) = ink.spot_of(place)
  height = lens.width * frame.height / frame.width
  [from, to].all(corner => {
    (x + corner.0 - lens.x).abs() <= lens.width / 2.0
      and (y + corner.1 - lens.y).abs() <= height / 2.0
  })
}

// From its tail to its beak, and from its crest to its shadow.
fn shows_whole_bird(place: Point, lens: Camera, frame: Frame) -> Bool {
  shows_box(place, (-50.0, -110.0), (60.0, 10.0), lens, frame)
}

// Whichever way up he is.
fn shows_whole_jockey(place: Point, lens: Camera, frame: Frame) -> Bool {
  shows_box(place, (-30.0, -40.0), (30.0, 20.0), lens, frame)
}

// A slow screen may skip the very tick, so this tries a little before and after it too.
fn shows_both_for_the_photograph(course: Course, plan: Plan) -> Bool {
  (film, moment) = (Film(course, plan), model.figures_on(course, plan).photo_tick)
  frames.all(frame => [moment - 4, moment, moment + 4].all(tick => {
    lens = following(film, F64(tick), frame)
    pose = Pose(course, film, F64(tick))

    // Its head goes further when it ducks, or cranes its neck.
    (x, y) = pose.ostrich.head
    shows_whole_bird(pose.bird_place, lens, frame)
      and shows_box(pose.bird_place, (x - 8.0, y - 12.0), (x + 18.0, y + 7.0), lens, frame)
      and shows_whole_jockey(pose.jockey_place, lens, frame)
  }))
}

test "in every race, the whole of both is in the picture at the moment of the photograph" {
  set_time_limit(240s)
  expect first_to_break(it => shows_both_for_the_photograph(it.course(), it.plan)) == none
}

test "on a made course, the whole of both is in the picture at the moment of the photograph" {
  set_time_limit(240s)
  expect made.first_to_break((layout, plan) => shows_both_for_the_photograph(layout.course(), plan))
    == none
}

fn draws_back_with_the_bird(film: Film) -> Bool {
  frames.all(frame => {
    lens = following(film, playback.end(film), frame)
    shows_whole_bird(film.ending().bird.place, lens, frame)
      and (lens == overview(frame) or not film.counts())
  })
}

test "the camera draws back to the overview, or as far along as keeps the bird in the picture" {
  set_time_limit(120s)
  expect first_to_break(it => draws_back_with_the_bird(it.film())) == none
}

test "on a made course, the camera draws back to a view that keeps the bird" {
  set_time_limit(120s)
  expect made.first_to_break(
    (layout, plan) => draws_back_with_the_bird(Film(layout.course(), plan))
  ) == none
}

test "the camera keeps up with the made courses that send them furthest, and furthest apart" {
  for (layout, plan) in made.extremes() {
    expect shows_both_for_the_photograph(layout.course(), plan)
    expect draws_back_with_the_bird(Film(layout.course(), plan))
  }
}

test "in a race that counts on a made course, the camera loses him only at the top of a flight" {
  set_time_limit(120s)
  expect made.first_to_break((layout, plan) => {
    film = Film(layout.course(), plan)
    not film.counts() or frames.all(frame => film.frames.all(race => {
      lens = following(film, F64(race.tick), frame)
      lowered = Point { ..race.jockey_place(), z: min(race.jockey_place().z, 250_000) }
      is_in_view(race.bird.place, lens, frame) and is_in_view(lowered, lens, frame)
    }))
  }) == none
}

// Its balloon may be cut by the top of the picture.
test "the whole ring is in the overview, even at its highest and furthest left" {
  for place in [1200, 100] {
    ring = Point { x: (1300 - place) * 1000, y: 150_000, z: 300_000 }
    expect frames.all(
      frame => shows_box(ring, (-16.0, -16.0), (16.0, 16.0), overview(frame), frame)
    )
  }
}
