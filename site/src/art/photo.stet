// The photo finish. It's taken from the side, so that what it shows can be measured.
import browser
import ../course { Course, awning_depth, finish_line }
import ../film { Film }
import ../race { Descent, saddle_reach }
import ../shot { Shot }
import ../space { Point }
import ../verdict
import ./camera { Camera, Frame }
import ./figures
import ./ink { Pen, Spot, millimeters }
import ./pose { Pose }
import ./props

pub const frame = Frame { width: 900.0, height: 600.0 }

const paper = "#e9d8b4"

pub fn draw(pen: Pen, course: Course, film: Film) {
  spec taken = Shot(film)

  // The pair are posed as they were at that moment.
  claim before Pose.new(_, _, time) { time == F64(taken.tick) }

  // The shot's time is written on it, and its figure if it has one. No other number is.
  claim any ink.write(_, text, _, _, _) returned _ { text == taken.clock() }
  claim if taken.descent is some(measured) {
    any ink.write(_, text, _, _, _) returned _ { text == shot.figure(measured) }
  }

  claim before ink.write(_, text, _, _, _) {
    text == taken.clock()
      or (taken.descent is some(measured)
        and (text == shot.figure(measured) or text == "from above"))
  }

  picture = Shot(film)
  (tick, descent) = (picture.tick, picture.descent)
  pose = Pose(course, film, F64(tick))
  jockey = descent?.jockey else pose.jockey_place
  lens = lens_for(jockey, descent?.saddle else jockey)

  streaks(pen)
  lens.aim(pen, frame)
  ground(pen, lens)
  ink.placed(pen, side_on(pose.bird_place), () => figures.ostrich(pen, pose.ostrich))
  draw_props(pen, course, pose.bird_place, jockey)
  ink.placed(pen, side_on(jockey), () => figures.jockey(pen, pose.jockey))
  develop(pen)

  if descent is some(measured) { measure(pen, measured, lens) }
  ink.box(pen, (18.0, 18.0), (140.0, 48.0), 6, ink.black)
  ink.write(pen, picture.clock(), (88.0, 43.0), 32, ink.cream)
}

fn side_on(place: Point) -> Spot { (millimeters(place.x), -millimeters(place.z)) }

fn lens_for(jockey: Point, saddle: Point) -> Camera {
  aspect = frame.width / frame.height
  height = max(millimeters(jockey.z) + 85.0, 160.0)
  width = max(height * aspect, 1.5 * millimeters(jockey.x - saddle.x).abs() + 170.0)
  Camera {
    x: millimeters(jockey.x + saddle.x) / 2.0 + 0.09 * width,
    y: -0.38 * width / aspect,
    width,
  }
}

// A real photo finish smears whatever stands still into streaks.
fn streaks(pen: Pen) {
  pen.reset_transform()
  ink.box(pen, (0.0, 0.0), (frame.width, frame.height), 0, paper)
  for i in 0..46 {
    color = "rgb(120 90 50 / {0.16 * ink.scatter(i)})"
    ink.box(pen, (0.0, 13.0 * F64(i)), (frame.width, 4.0 + 14.0 * ink.scatter(i + 46)), 0, color)
  }
}

// The rule along the ground has a mark for every ten millimeters.
fn ground(pen: Pen, lens: Camera) {
  left = ((lens.x - lens.width / 2.0) / 10.0).floor() * 10.0
  ink.box(pen, (left, 0.0), (lens.width + 20.0, lens.width), 0, "#54443c")
  for mark in 0..(lens.width / 10.0).to_int_clamped(0, 999) + 2 {
    x = left + 10.0 * F64(mark)
    ink.line(pen, [(x, 1.0), (x, if x.floor_mod(50.0) == 0.0 { 9.0 } else { 5.0 })], paper, 0.7)
  }

  for square in 0..60 {
    corner = (millimeters(finish_line) + 5.0 * F64(square % 2), -5.0 - 5.0 * F64(square))
    ink.box(pen, corner, (5.0, 5.0), 0, "rgb(42 34 51 / 0.45)")
  }
}

// Of the stacks and awnings, only those in the pair's own lanes are shown.
fn draw_props(pen: Pen, course: Course, bird: Point, jockey: Point) {
  for fence in course.fences {
    (x, top) = (millimeters(fence.x), millimeters(fence.height))
    ink.line(pen, [(x, 0.0), (x, -top)], "rgb(42 34 51 / 0.3)", 3)
    ink.box(pen, (x - 3.0, -top), (6.0, top - props.lowest_rail(fence)), 1, ink.red, edge: 1.0)
  }

  for awning in course.awnings {
    if not (awning.right <= jockey.y <= awning.left) { continue }
    size = (millimeters(awning.end - awning.start), millimeters(awning_depth))
    ink.box(
      pen,
      (millimeters(awning.start), -millimeters(awning.height)),
      size,
      4,
      ink.teal,
      edge: 1.0,
    )
  }

  for stack in course.haystacks {
    if [bird, jockey].all(place => (place.y - stack.center.y).abs() > stack.radius) { continue }
    ink.placed(pen, side_on(stack.center), () => {
      pen.global_alpha = 0.6
      pen.begin_path()
      pen.rect(-200, -200, 400, 200)
      pen.clip()
      props.hay(pen, stack)
    })
  }
}

// Turns the picture sepia. The measuring marks go on afterward, in red.
fn develop(pen: Pen) {
  pen.reset_transform()
  pen.global_composite_operation = :color
  ink.box(pen, (0.0, 0.0), (frame.width, frame.height), 0, "rgb(150 115 70 / 0.8)")
  pen.global_composite_operation = :source_over
}

fn measure(pen: Pen, descent: Descent, lens: Camera) {
  scale = frame.width / lens.width
  pixels = [descent.saddle, descent.jockey].map(
    place => frame.width / 2.0 + (millimeters(place.x) - lens.x) * scale
  )
  ink.dashed(pen, [(pixels[0], 0.0), (pixels[0], frame.height)], ink.black, 2, 10, 8)
  ink.line(pen, [(pixels[1], 0.0), (pixels[1], frame.height)], ink.red, 2.5)

  // The figure goes beside whichever view shows the whole of the gap.
  if verdict.is_wide(descent) {
    gap_label(pen, descent, (frame.width - 112.0, 272.0))
  } else {
    ink.line(pen, [(pixels[0], 84.0), (pixels[1], 84.0)], ink.red, 7)
    gap_label(pen, descent, ((pixels[0] + pixels[1]) / 2.0, 42.0))
  }

  ink.placed(pen, (frame.width - 112.0, 112.0), () => from_above(pen, descent))
}

fn gap_label(pen: Pen, descent: Descent, at: Spot) {
  ink.box(pen, (at.0 - 80.0, at.1 - 24.0), (160.0, 48.0), 6, ink.red)
  ink.write(pen, shot.figure(descent), (at.0, at.1 + 1.0), 34, ink.cream)
}

// The side view can't show a miss to the left or right, so an inset looks down on the saddle.
fn from_above(pen: Pen, descent: Descent) {
  reach = millimeters(saddle_reach)
  scale = 76.0 / max(F64(verdict.gap(descent)), 1.4 * reach)
  offset = descent.jockey.minus(descent.saddle)
  ink.disc(pen, (0.0, 0.0), 94, ink.cream, edge: 3.0)
  ink.disc(pen, (0.0, 0.0), reach * scale, ink.gold, edge: 2.0)
  ink.line(pen, [(-94.0, 0.0), (94.0, 0.0)], ink.shade, 2)
  ink.line(pen, [(0.0, -94.0), (0.0, 94.0)], ink.shade, 2)
  ink.disc(
    pen,
    (millimeters(offset.x) * scale, -millimeters(offset.y) * scale),
    9,
    ink.red,
    edge: 2.0,
  )
  ink.write(pen, "from above", (0.0, 114.0), 26, ink.black)
}
