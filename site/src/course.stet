// What stands on a course, and what each thing does to whoever meets it.
import ./space { Point, crosses, mm }

pub const finish_line = 1300 * mm
pub const half_width = 150 * mm

// How far an awning's cloth hangs below its top.
pub const awning_depth = 26 * mm

// A ridge across part of the track. Its size, with the bird's speed, makes the jolt.
pub data Bump { x: Int, right: Int, left: Int, size: Int }

// A fence spans the track. The bird runs under it, and the jockey has to go over.
pub data Fence { x: Int, height: Int }

// A dome of hay, which slows the bird and swallows the jockey.
pub data Haystack { center: Point, radius: Int, height: Int }

// A puddle slows the bird, with or without its rider.
pub data Puddle { center: Point, radius: Int }

// A jockey who falls on an awning bounces. A blue one also turns him back toward the track.
pub data Awning { start: Int, end: Int, right: Int, left: Int, height: Int, is_blue: Bool = false }

pub data Course {
  bumps: List<Bump> = [],
  fences: List<Fence> = [],
  haystacks: List<Haystack> = [],
  puddles: List<Puddle> = [],
  awnings: List<Awning> = [],
}

pub type Footing = tin | puddle | hay
pub type Obstacle = fence | haystack | awning

pub fn Course.footing(self, place: Point) -> Footing {
  if @haystacks.any(stack => place.is_near(stack.center, stack.radius)) { return :hay }
  if @puddles.any(puddle => place.is_near(puddle.center, puddle.radius)) { return :puddle }
  :tin
}

// The size of the largest bump that a move runs over, or 0 if there's none.
pub fn Course.bump_size(self, from: Point, to: Point) -> Int {
  met = @bumps.filter(bump => crosses(from, to, bump.x) and bump.right <= to.y <= bump.left)
  met.map(bump => bump.size).max() else 0
}

// What stops the jockey, in the saddle or out of it, from making a move.
pub fn Course.obstacle(self, from: Point, to: Point) -> Obstacle? {
  // Nothing is found that isn't on the course, and a fence only if the move would go through it.
  claim (result == some(:fence)) == any fence in @fences {
    (from.x < fence.x) != (to.x < fence.x) and to.z <= fence.height
  }

  claim if result == some(:haystack) {
    any stack in @haystacks { stack.holds(to) }
  }

  claim if result == some(:awning) {
    any awning in @awnings { awning.tangles(to) }
  }

  if @fences.any(fence => fence.bars(from, to)) { return :fence }
  if @haystacks.any(stack => stack.holds(to)) { return :haystack }
  if @awnings.any(awning => awning.tangles(to)) { return :awning }
  none
}

// The awning that a move falls onto.
pub fn Course.awning_under(self, from: Point, to: Point) -> Awning? {
  @awnings.first_where(awning => awning.covers(to) and to.z < awning.height <= from.z)
}

// A fence bars the way from both sides, since dropping into the saddle may be a move backward.
fn Fence.bars(self, from: Point, to: Point) -> Bool {
  (crosses(from, to, @x) or crosses(to, from, @x)) and to.z <= @height
}

// A stack's outline is a parabola. The sums are in millimeters, to keep the products small.
fn Haystack.holds(self, place: Point) -> Bool {
  radius = @radius / mm
  gap = place.squared_gap(@center) / (mm * mm)
  gap * @height < radius * radius * (@height - place.z)
}

fn Awning.covers(self, place: Point) -> Bool {
  @start <= place.x <= @end and @right <= place.y <= @left
}

fn Awning.tangles(self, place: Point) -> Bool {
  @covers(place) and @height - awning_depth < place.z < @height
}
