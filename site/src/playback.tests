import ./every_race { entry }

// If it ever ran backward, the player would see the spring regain clicks.
test "a film plays forward to its end, at any frame rate" {
  film = each(entry(1, 20, 0, 6), entry(5, 18, -1, 11), entry(1, 1, 0, 1)).film()
  seconds = each(0.004, 0.016, 0.1)
  var time = 0.0, tick = 0
  while time < end(film) {
    later = advance(film, time, seconds)
    expect time < later <= end(film) and tick <= tick_at(film, later)
    (time, tick) = (later, tick_at(film, later))
  }

  expect tick == film.last_tick()
}
