// One thing on a made course, as its maker measures it: in millimeters, with its place read off the
// rule, and distances across counted to the left of the track's middle.
import json { Json }

pub const notch = 5

const first_place = 1200
const last_place = 100
const track_side = 150
const awning_side = 200

pub table Kind | title: Str {
  bump         | "Bump"
  fence        | "Fence"
  haystack     | "Haystack"
  puddle       | "Puddle"
  awning       | "Awning"
  ring         | "Ring"
}

pub Kind is Json

pub table Figure | title: Str  | step: Int {
  place          | "Place"     | notch
  across         | "Across"    | notch
  left_end       | "Left end"  | notch
  right_end      | "Right end" | notch
  size           | "Size"      | 1
  radius         | "Radius"    | notch
  length         | "Length"    | notch
  width          | "Width"     | notch
  height         | "Height"    | notch
}

pub table Kind.figures(self) -> List<Figure> {
  :bump     => [:place, :size, :left_end, :right_end]
  :fence    => [:place, :height]
  :haystack => [:place, :across, :radius, :height]
  :puddle   => [:place, :across, :radius]
  :awning   => [:place, :across, :length, :width, :height]
  :ring     => [:place, :across, :height]
}

// A bump or an awning reaches `width` to the left of `across`, and an awning `length` toward the
// finish from `place`. The others are centered there. What a kind has no use for stays at 0.
pub data Piece {
  kind: Kind,
  place: Int = 0,
  across: Int = 0,
  size: Int = 0,
  radius: Int = 0,
  length: Int = 0,
  width: Int = 0,
  height: Int = 0,
  is_blue: Bool = false,
}

pub Piece is Json

// A piece as it comes out of the box.
pub table Kind.fresh(self) -> Piece {
  :bump     => Piece { kind: :bump, place: 1100, across: -150, width: 300, size: 4 }
  :fence    => Piece { kind: :fence, place: 900, height: 110 }
  :haystack => Piece { kind: :haystack, place: 550, radius: 60, height: 100 }
  :puddle   => Piece { kind: :puddle, place: 400, radius: 70 }
  :awning   => Piece { kind: :awning, place: 600, across: 30, length: 100, width: 120, height: 150 }
  :ring     => Piece { kind: :ring, place: 800, height: 190 }
}

// The limits are written out here, so that `range` is checked against them.
pub fn Piece.is_allowed(self) -> Bool {
  plain = Piece { kind: @kind, place: @place, across: @across }
  fits(@place, 100, 1200) and match @kind {
    :bump => self == Piece { ..plain, size: @size, width: @width }
      and 1 <= @size <= 6
      and fits(@across, -150, 150)
      and fits(@width, 20, 150 - @across)
    :fence => self == Piece { ..plain, across: 0, height: @height } and fits(@height, 70, 200)
    :haystack => self == Piece { ..plain, radius: @radius, height: @height }
      and fits(@across, -150, 150)
      and fits(@radius, 40, 100)
      and fits(@height, 70, 150)
    :puddle => self == Piece { ..plain, radius: @radius }
      and fits(@across, -150, 150)
      and fits(@radius, 40, 120)
    :awning => @size == 0
      and @radius == 0
      and fits(@across, -200, 200)
      and fits(@length, 50, min(250, @place - 100))
      and fits(@width, 50, min(250, 200 - @across))
      and fits(@height, 100, 200)
    :ring => self == Piece { ..plain, height: @height }
      and fits(@across, -150, 150)
      and fits(@height, 80, 300)
  }
}

fn fits(length: Int, low: Int, high: Int) -> Bool { low <= length <= high and length % 5 == 0 }

pub fn Piece.setting(self, figure: Figure) -> Int {
  match figure {
    :place => @place
    :across | :right_end => @across
    :left_end => @across + @width
    :size => @size
    :radius => @radius
    :length => @length
    :width => @width
    :height => @height
  }
}

// What a figure's number means.
pub fn Piece.gloss(self, figure: Figure) -> Text {
  match (figure, @kind) {
    (:place, :awning) => "{@place} to {@place - @length}"
    (:place, _) => "on the rule"
    (:across, :awning) => "{sideways(@across)} to {sideways(@across + @width)}"
    (:across | :left_end | :right_end, _) => sideways(@setting(figure))
    (:size, _) => "of 6"
    else => "mm"
  }
}

fn sideways(across: Int) -> Text {
  if across == 0 { return "the middle" }
  "{across.abs()} {if across > 0 { "left" } else { "right" }}"
}

// How far one figure can go while the others stay as they are.
pub fn Piece.range(self, figure: Figure) -> (Int, Int) {
  match (figure, @kind) {
    (:place, _) => (last_place + @length, first_place)
    (:across, :fence) => (0, 0)
    (:across, :awning) => (-awning_side, awning_side - @width)
    (:across, _) => (-track_side, track_side - @width)
    (:left_end, :bump) => (@across + 20, track_side)
    (:right_end, :bump) => (-track_side, @across + @width - 20)
    (:size, :bump) => (1, 6)
    (:radius, :haystack) => (40, 100)
    (:radius, :puddle) => (40, 120)
    (:length, :awning) => (50, min(250, @place - last_place))
    (:width, :awning) => (50, min(250, awning_side - @across))
    (:height, :fence) => (70, 200)
    (:height, :haystack) => (70, 150)
    (:height, :awning) => (100, 200)
    (:height, :ring) => (80, 300)
    else => (@setting(figure), @setting(figure))
  }
}

// A figure goes to the nearest step, and stops at its limit.
pub fn Piece.adjusted(self, figure: Figure, setting: Int) -> Piece {
  require @is_allowed()
  claim result.is_allowed() and result.kind == @kind

  (low, high) = @range(figure)
  within = setting.clamp(low, high)
  @forced(
    figure,
    if figure == :size { within } else { (within + notch / 2).floor_div(notch) * notch },
  )
}

// This heeds no limit, so the result may not be allowed.
pub fn Piece.forced(self, figure: Figure, setting: Int) -> Piece {
  claim result.setting(figure) == setting
  claim every other in @kind.figures() {
    if other != figure and @kind.figures().has(figure) { result.setting(other) == @setting(other) }
  }

  match figure {
    :place => Piece { ..self, place: setting }
    :across => Piece { ..self, across: setting }
    :left_end => Piece { ..self, width: setting - @across }
    :right_end => Piece { ..self, across: setting, width: @across + @width - setting }
    :size => Piece { ..self, size: setting }
    :radius => Piece { ..self, radius: setting }
    :length => Piece { ..self, length: setting }
    :width => Piece { ..self, width: setting }
    :height => Piece { ..self, height: setting }
  }
}

// A change never stops short of its limit: any setting that's allowed is taken just as it's given.
pub proof fn takes_any_allowed_setting(piece: Piece, figure: Figure, setting: Int) {
  require piece.is_allowed() and piece.kind.figures().has(figure)
  claim if piece.forced(figure, setting).is_allowed() {
    piece.adjusted(figure, setting) == piece.forced(figure, setting)
  }
}

// The whole piece, moved toward the finish and to the left.
pub fn Piece.moved(self, forward: Int, leftward: Int) -> Piece {
  @adjusted(:place, @place - forward).adjusted(:across, @across + leftward)
}

// The piece's mirror image about the track's middle.
pub fn Piece.flipped(self) -> Piece {
  // Its two sides change over, and every other figure stays, as does its color.
  claim result.setting(:left_end) == -@setting(:right_end)
  claim result.setting(:right_end) == -@setting(:left_end)
  claim Piece { ..result, across: @across } == self
  claim if @is_allowed() { result.is_allowed() }

  Piece { ..self, across: -(@across + @width) }
}
