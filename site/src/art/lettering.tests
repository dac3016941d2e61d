import ../every_race { entry, first_to_break }
import ../made
import ../plan { Plan }
import ./camera { Format, Frame }

// How wide the canvas is in windows from 320 to 1920 pixels. At 390 it's 364, or 349 beside a
// scrollbar.
const shown_widths = [294.0, 349.0, 364.0, 614.0, 603.0, 806.0, 986.0, 1037.0, 1299.0, 1882.0]

data Area { left: F64, top: F64, right: F64, bottom: F64 }

fn Area.overlaps(self, other: Area) -> Bool {
  @left < other.right and other.left < @right and @top < other.bottom and other.top < @bottom
}

fn Area.holds(self, at: Spot) -> Bool { @left < at.0 < @right and @top < at.1 < @bottom }

// The widest serif that a browser may fall back on has digits of 0.7 em.
fn area_of_number(number: Label) -> Area {
  ((x, y), half) = (number.at, 0.35 * number.size * F64(number.text.size))
  Area {
    left: x - half,
    top: y - number.size / 2.0,
    right: x + half,
    bottom: y + number.size / 2.0,
  }
}

fn area_of_tag(tag: Tag) -> Area {
  (left, top) = tag.corner
  Area { left, top, right: left + tag.extent.0, bottom: top + tag.extent.1 }
}

fn is_in_overview(area: Area, frame: Frame) -> Bool {
  lens = camera.overview(frame)
  (across, up) = (lens.width / 2.0, lens.width * frame.height / frame.width / 2.0)
  lens.x - across <= area.left
    and area.right <= lens.x + across
    and lens.y - up <= area.top
    and area.bottom <= lens.y + up
}

fn are_clear(areas: [Area]) -> Bool {
  for i, area in areas {
    if not Format.all.all(format => is_in_overview(area, format.frame)) { return false }
    if areas[..i].any(other => other.overlaps(area)) { return false }
  }

  true
}

fn in_pixels(size: F64, shown_width: F64) -> F64 { size * shown_width / 1660.0 }

test "at any width, the rule's numbers are 10 pixels or more, apart, and in the picture" {
  for width in 294..=1900 {
    labels = numbers(F64(width))
    expect labels.size >= 7 and labels.all(number => in_pixels(number.size, F64(width)) >= 10.0)
    expect are_clear(labels.map(area_of_number))

    // Each is under the place that's so far from the finish, on the track's near side.
    expect labels.all(number => number.text.to_float() == some(1237.0 - number.at.0))
  }
}

// In that widest serif, "jolt 18.6" is 4.7 em long.
fn are_readable(chalk: Forecast, width: F64, rule: [Area]) -> Bool {
  hung = tags(chalk, width)
  areas = hung.map(area_of_tag)
  hung.map(tag => tag.jolt) == chalk.jolts
    and hung.all(tag => in_pixels(tag.size, width) >= 10.0)
    and hung.all(tag => tag.extent.0 >= 4.7 * tag.size and tag.extent.1 >= tag.size)
    and are_clear(areas)
    and not areas.any(area => chalk.flight.any(place => area.holds(ink.spot_of(place))))
    and not areas.any(area => rule.any(number => number.overlaps(area)))
}

test "in every plan, each jolt has a tag that can be read, and that covers no tag, number or flight" {
  set_time_limit(240s)
  rules = shown_widths.map(width => (width, numbers(width).map(area_of_number)))
  expect first_to_break(it => {
    chalk = Forecast(it.course(), it.plan)
    rules.all(((width, rule)) => are_readable(chalk, width, rule))
  }) == none
}

test "the two tags that are closest together can be read at any width" {
  race = entry(8, 22, -12, 16)
  chalk = Forecast(race.course(), race.plan)
  expect chalk.jolts.map(jolt => jolt.figure()) == ["14.0", "18.6"]
  for width in 294..=1900 {
    expect are_readable(chalk, F64(width), numbers(F64(width)).map(area_of_number))
  }
}

test "three bumps that are 5 mm apart have three tags that can be read at any width" {
  course = made.on_bare_track([1100, 1095, 1090].map(place => made.bump(place, 2))).course()
  chalk = Forecast(course, Plan { clicks: 20, heading: 0, grip: 20 })
  expect chalk.jolts.size == 3
  for width in 294..=1900 {
    expect are_readable(chalk, F64(width), numbers(F64(width)).map(area_of_number))
  }
}

test "on a made course, no tag covers a tag, a number or the flight" {
  set_time_limit(240s)
  rules = shown_widths.map(width => (width, numbers(width).map(area_of_number)))
  expect made.first_to_break((layout, plan) => {
    chalk = Forecast(layout.course(), plan)
    rules.all(((width, rule)) => are_readable(chalk, width, rule))
  }) == none
}

// Near the start, a large tag has no room to fly backward.
test "with three bumps crowded together, no tag in any plan covers a tag, a number or the flight" {
  set_time_limit(240s)
  first = each(1200, 1170, 800)
  course = made.on_bare_track([
    made.bump(first, 1),
    made.bump(first - 5, 2),
    made.bump(first - 10, 6),
  ]).course()
  rules = shown_widths.map(width => (width, numbers(width).map(area_of_number)))
  expect first_to_break(it => {
    if it.event != 1 { return true }
    chalk = Forecast(course, it.plan)
    rules.all(((width, rule)) => are_readable(chalk, width, rule))
  }) == none
}
