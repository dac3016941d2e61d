fn ends(piece: Piece, figure: Figure) -> (Int, Int) {
  (piece.adjusted(figure, -9999).setting(figure), piece.adjusted(figure, 9999).setting(figure))
}

fn limits(kind: Kind, figure: Figure) -> (Int, Int) { ends(kind.fresh(), figure) }

test limits {
  :bump, :place      => (100, 1200)
  :bump, :size       => (1, 6)
  :bump, :left_end   => (-130, 150)
  :bump, :right_end  => (-150, 130)
  :fence, :height    => (70, 200)
  :haystack, :across => (-150, 150)
  :haystack, :radius => (40, 100)
  :haystack, :height => (70, 150)
  :puddle, :radius   => (40, 120)
  :awning, :length   => (50, 250)
  :awning, :height   => (100, 200)
  :ring, :height     => (80, 300)
}

test "both of an awning's ends stay on the rule, and its sides within 200 of the middle" {
  cornered = Kind.awning.fresh().moved(9999, 9999)
  expect (cornered.place - cornered.length, cornered.across + cornered.width) == (100, 200)
  expect ends(cornered, :length) == (50, 100) and ends(cornered, :width) == (50, 120)

  opposite = cornered.moved(-9999, -9999)
  expect (opposite.place, opposite.across) == (1200, -200) and ends(opposite, :width) == (50, 250)
}

test "a length goes to the nearest 5 mm" {
  expect [-43, -42, 42, 43].map(it => Kind.ring.fresh().adjusted(:across, it).across)
    == [-45, -40, 40, 45]
}

test "a bump that's moved across keeps its span, and a fence only moves along" {
  short = Kind.bump.fresh().adjusted(:left_end, -100).moved(0, 9999)
  expect (short.setting(:right_end), short.setting(:left_end)) == (100, 150)
  expect Kind.fence.fresh().moved(30, 50) == Piece { kind: :fence, place: 870, height: 110 }
}

test "a piece with a figure that its kind doesn't have isn't allowed" {
  expect Kind.all.all(kind => kind.fresh().is_allowed())
  expect not Piece { ..Kind.puddle.fresh(), length: 50 }.is_allowed()
  expect not Piece { ..Kind.fence.fresh(), is_blue: true }.is_allowed()
}
