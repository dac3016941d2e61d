// Whatever stands up from the track. Each thing is cut into flats, like a toy theater's scenery, so
// that the bird can be drawn between the far ones and the near ones.
import browser
import ../course { Awning, Course, Fence, Haystack, awning_depth, finish_line, half_width }
import ../space { Point, mm }
import ./ink { Pen, Spot, millimeters, project }
import ./track

const side = millimeters(half_width)
const fence_panels = 10
const awning_stripes = 7

// About how far the bird's tail is from its middle, and its beak when it ducks.
const tail_reach = 60.0
const beak_reach = 85.0

pub type Prop =
  | fence_panel(Fence, Int)
  | awning_stripe(Awning, Int)
  | haystack(Haystack)
  | finish_post(F64)

// Every flat on a course, in no particular order.
pub fn of(course: Course) -> List<Prop> {
  var props: List<Prop> = [:finish_post(side), :finish_post(-side)]
  for fence in course.fences {
    for i in 0..fence_panels { props.push(:fence_panel(fence, i)) }
  }

  for awning in course.awnings {
    for i in 0..awning_stripes { props.push(:awning_stripe(awning, i)) }
  }

  for stack in course.haystacks { props.push(:haystack(stack)) }
  props
}

// How far back a flat stands. A haystack that has the bird in it comes forward to cover it.
pub fn Prop.depth(self, bird: Point) -> F64 {
  match self {
    :fence_panel(_, i) => panel_edge(i)
    :awning_stripe(awning, i) => stripe_edge(awning, i)
    :haystack(stack) if bird.is_near(stack.center, stack.radius) =>
      millimeters(min(stack.center.y, bird.y - mm))
    :haystack(stack) => millimeters(stack.center.y)
    :finish_post(y) => y
  }
}

// Whether a flat is part of something broad that stands between the player and the bird.
pub fn Prop.may_hide(self, bird: Point) -> Bool {
  (from, to) = match self {
    :haystack(stack) if @depth(bird) < millimeters(bird.y) => {
      (x, radius) = (ink.spot_below(stack.center).0, millimeters(stack.radius))
      (x - radius, x + radius)
    }
    :awning_stripe(awning, _) if awning.right < bird.y => (
      ink.spot_below(Point { x: awning.start, y: awning.right }).0,
      ink.spot_below(Point { x: awning.end, y: awning.left }).0,
    )
    else => return false
  }

  from - beak_reach <= ink.spot_below(bird).0 <= to + tail_reach
}

pub fn Prop.draw(self, pen: Pen) {
  match self {
    :fence_panel(fence, i) => fence_panel(pen, fence, i)
    :awning_stripe(awning, i) => awning_stripe(pen, awning, i)
    :haystack(stack) => track.behind_rule(pen, () => {
      ink.placed(pen, ink.spot_below(stack.center), () => hay(pen, stack))
    })
    :finish_post(y) => finish_post(pen, y)
  }
}

// Shadows show where on the track each thing stands.
pub fn draw_shadows(pen: Pen, course: Course) {
  for fence in course.fences {
    x = millimeters(fence.x)
    ink.polygon(pen, track.patch(x - 4.0, x + 4.0, -side, side), ink.shade)
  }

  for awning in course.awnings {
    (right, left) = (max(millimeters(awning.right), -side), min(millimeters(awning.left), side))
    outline = track.patch(millimeters(awning.start), millimeters(awning.end), right, left)
    ink.polygon(pen, outline, ink.shade)
  }

  for stack in course.haystacks {
    track.within_sides(pen, () => ink.on_ground(pen, stack.center, () => {
      ink.disc(pen, (0.0, 0.0), millimeters(stack.radius) + 3.0, ink.shade)
    }))
  }
}

// The bird's back just fits under this, even on the lowest fence.
pub fn lowest_rail(fence: Fence) -> F64 { min(72.0, millimeters(fence.height) - 10.0) }

fn panel_edge(i: Int) -> F64 { ink.blend(-side, side, F64(i) / F64(fence_panels)) }

fn fence_panel(pen: Pen, fence: Fence, i: Int) {
  (x, top) = (millimeters(fence.x), millimeters(fence.height))
  (near, far) = (panel_edge(i), panel_edge(i + 1))
  if i == fence_panels - 1 { post(pen, x, far, top + 4.0, ink.cream) }

  rails = if top > 115.0 { 3 } else { 2 }
  for rail in 0..rails {
    z = ink.blend(lowest_rail(fence), top - 10.0, F64(rail) / F64(rails - 1))
    corners = [
      project(x, near, z),
      project(x, far, z),
      project(x, far, z + 10.0),
      project(x, near, z + 10.0),
    ]
    ink.polygon(pen, corners, if (i + rail) % 2 == 0 { ink.red } else { ink.cream }, edge: 1.0)
  }

  if i == 0 { post(pen, x, near, top + 4.0, ink.cream) }
}

fn post(pen: Pen, x: F64, y: F64, height: F64, color: Str) {
  ink.rod(pen, [project(x, y, 0), project(x, y, height)], color, 5)
  ink.disc(pen, project(x, y, height + 3.0), 5, ink.gold, edge: 1.0)
}

fn stripe_edge(awning: Awning, i: Int) -> F64 {
  ink.blend(millimeters(awning.right), millimeters(awning.left), F64(i) / F64(awning_stripes))
}

fn awning_stripe(pen: Pen, awning: Awning, i: Int) {
  (start, end, top) =
    (millimeters(awning.start), millimeters(awning.end), millimeters(awning.height))
  (near, far) = (stripe_edge(awning, i), stripe_edge(awning, i + 1))
  color = if awning.is_blue { ink.blue } else { ink.teal }
  stripe = if i % 2 == 0 { color } else { ink.cream }
  if i == 0 or i == awning_stripes - 1 {
    y = (if i == 0 { near } else { far }).clamp(-side, side)
    for x in [start + 3.0, end - 3.0] {
      ink.rod(pen, [project(x, y, 0), project(x, y, top - 3.0)], ink.tin, 2.5)
    }
  }

  scallop(pen, project(end, near, top), project(end, far, top), stripe)
  ink.polygon(pen, track.patch(start, end, near, far, z: top), stripe, edge: 0.8)
  if i > 0 { return }

  for piece in 0..9 {
    from = project(ink.blend(start, end, F64(piece) / 9.0), near, top)
    to = project(ink.blend(start, end, F64(piece + 1) / 9.0), near, top)
    scallop(pen, from, to, if piece % 2 == 0 { color } else { ink.cream })
  }

  if awning.is_blue and awning.left != -awning.right { arrows(pen, awning) }
}

// One tongue of the cloth that hangs from an awning's edge.
fn scallop(pen: Pen, from: Spot, to: Spot, color: Str) {
  drop = millimeters(awning_depth) * 1.25
  ink.path(pen, [from])
  pen.bezier_curve_to(from.0, from.1 + drop, to.0, to.1 + drop, to.0, to.1)
  pen.close_path()
  ink.paint(pen, color, edge: 0.8)
}

// The arrows on a blue awning point the way that it sends the jockey. One that's right in the
// middle of the track has none, since it sends him both ways.
fn arrows(pen: Pen, awning: Awning) {
  y = millimeters(awning.right + awning.left) / 2.0
  (top, inward) = (millimeters(awning.height), -y.sign() * 26.0)
  for i in 1..=3 {
    x = ink.blend(millimeters(awning.start), millimeters(awning.end), F64(i) / 4.0)
    corners = [
      project(x - 15.0, y - inward, top),
      project(x, y + inward, top),
      project(x + 15.0, y - inward, top),
    ]
    ink.polygon(pen, corners, ink.gold, edge: 1.0)
  }
}

// Draws a haystack that stands at the origin.
pub fn hay(pen: Pen, stack: Haystack) {
  (radius, height) = (millimeters(stack.radius) * 1.08, millimeters(stack.height))
  ink.path(pen, [(-radius, 0.0)])
  pen.bezier_curve_to(-0.72 * radius, -1.38 * height, 0.72 * radius, -1.38 * height, radius, 0)
  pen.bezier_curve_to(0.8 * radius, 0.66 * radius, -1.1 * radius, 0.66 * radius, -radius, 0)
  straw = pen.create_linear_gradient(-radius, -height, radius, 0.3 * height)
  straw.add_color_stop(0, "#ffe27a")
  straw.add_color_stop(1, "#dd9a2b")
  pen.fill_style = straw
  pen.fill()
  ink.stroke(pen, ink.black, 1.3)

  for i in 0..54 {
    (across, up) = (1.8 * ink.scatter(i) - 0.9, F64(i) / 58.0)
    x = across * radius * (1.0 - up).sqrt()
    y = -up * height + 0.3 * radius * (1.0 - up) * (1.0 - across * across)
    color = if i % 3 == 0 { "#fff0ad" } else { "#b97d1e" }
    ink.line(pen, [(x * 0.92, y - 10.0), (x, y)], color, 1.3)
  }
}

// The near post carries the bunting, which is in front of everything that passes under it.
fn finish_post(pen: Pen, y: F64) {
  x = millimeters(finish_line)
  if y < 0.0 {
    for i in 0..10 {
      (near, far) = (project(x, panel_edge(i), 168), project(x, panel_edge(i + 1), 168))
      tip = ((near.0 + far.0) / 2.0, near.1 + 16.0)
      ink.polygon(pen, [near, far, tip], [ink.red, ink.gold, ink.blue][i % 3], edge: 0.8)
    }
  }

  post(pen, x, y, 172, ink.red)
  if y > 0.0 {
    (left, top) = project(x - 44.0, y, 212)
    ink.box(pen, (left, top), (88.0, 28.0), 5, ink.cream, edge: 1.5)
    ink.write(pen, "FINISH", (left + 44.0, top + 15.0), 18, ink.red)
  }
}
