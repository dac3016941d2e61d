import ../made

test "each kind of piece can be pressed where it's drawn, and open track holds none" {
  event = layout.of_event(4)
  spots = [
    project(110, 100, 0), project(290, 0, 150), project(860, -65, 60), project(1130, -40, 0),
    project(650, -60, 140), project(455, -10, 265), project(455, -10, 335),
  ]
  expect spots.map(at => pressed(event, at, 8.0, 0).map(i => event.pieces[i].kind.name) else "none")
    == ["bump", "fence", "haystack", "puddle", "awning", "ring", "ring"]
  expect pressed(event, project(480, -100, 0), 8.0, 0) is none
}

test "of three bumps under one finger, it's the chosen one that's taken" {
  heap = made.on_bare_track([1100, 1095, 1090].map(place => made.bump(place, 2)))
  for chosen in 0..3 {
    expect pressed(heap, project(205, 0, 0), 60.0, chosen) == chosen
  }
}

test "a piece stays under the pointer, and one that spans the track doesn't slide off it" {
  stack = dragged(Kind.haystack.fresh(), project(30, 100, 0))
  expect (stack.place, stack.across) == (520, 100)
  expect dragged(made.bump(800, 1), (50.0, -400.0)) == made.bump(750, 1)
}
