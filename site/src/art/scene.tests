import ../every_race { entry, first_to_break }
import ../made
import ../model
import ../plan { Plan }
import ./ink { millimeters }

// Whether a flat's paint is over a spot. Fences and posts are too thin to hide anybody.
fn covers(prop: Prop, at: Spot) -> Bool {
  match prop {
    :haystack(stack) => {
      (x, y) = ink.spot_below(stack.center)
      (radius, height) = (1.08 * millimeters(stack.radius), 1.04 * millimeters(stack.height))
      out = (at.0 - x) / radius
      out.abs() <= 1.0 and y - height * (1.0 - out * out) <= at.1 <= y + 0.5 * radius
    }
    :awning_stripe(awning, i) => {
      width = millimeters(awning.left - awning.right) / 7.0
      near = millimeters(awning.right) + width * F64(i)
      [0.0, 8.0, 16.0, 24.0].any(hang => {
        across = -(at.1 + millimeters(awning.height) - hang) / ink.tilt
        along = at.0 - ink.lean * across
        near <= across <= near + width
          and millimeters(awning.start) <= along <= millimeters(awning.end)
      })
    }
    :fence_panel(_, _) | :finish_post(_) => false
  }
}

fn is_in_plain_sight(course: Course, plan: Plan) -> Bool {
  (film, time) = (Film(course, plan), F64(model.figures_on(course, plan).photo_tick))
  pose = Pose(course, film, time)
  (x, y) = ink.spot_of(pose.bird_place)
  in_front =
    props.of(course).filter(prop => prop.depth(pose.bird_place) < millimeters(pose.bird_place.y))

  // The bird's head, body, tail and feet, and where its rider sits. Elsewhere he's drawn on top.
  parts = [pose.ostrich.head, (0.0, -44.0), (-38.0, -52.0), (0.0, -5.0), (0.0, -85.0)]
  in_front.all(prop => {
    opacity(prop, film, time) <= 0.5
      or not parts.any(part => covers(prop, (x + part.0, y + part.1)))
  })
}

test "in every race, nothing solid hides either of them at the moment of the photograph" {
  set_time_limit(120s)
  expect first_to_break(it => is_in_plain_sight(it.course(), it.plan)) == none
}

test "on a made course, nothing solid hides either of them at the moment of the photograph" {
  set_time_limit(120s)
  expect made.first_to_break((layout, plan) => is_in_plain_sight(layout.course(), plan)) == none
}

test "the scenery is solid at the release, and again once the camera has drawn back" {
  race = each(entry(1, 9, -6, 1), entry(4, 7, 7, 1))
  (film, flats) = (race.film(), props.of(race.course()))
  for time in [0.0, playback.end(film)] {
    expect flats.all(prop => opacity(prop, film, time) == 1.0)
  }
}
