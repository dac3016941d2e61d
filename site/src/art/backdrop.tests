import ../every_race { entry }
import ../film { Film }
import ../made
import ../playback
import ./camera { Format }

// The canvas isn't wiped, so anything beyond the backdrop would be left over from an earlier frame.
test "the backdrop fills the picture, from the start to the end of the longest run" {
  film = entry(6, 24, -3, 10).film()
  frame = each(Format.all).frame
  for tick in 0..=playback.end(film).to_int_clamped() {
    lens = camera.following(film, F64(tick), frame)
    expect left <= lens.x - lens.width / 2.0 and lens.x + lens.width / 2.0 <= right
  }
}

test "the backdrop fills the picture on the made courses that take the camera furthest" {
  frame = each(Format.all).frame
  for (layout, plan) in made.extremes() {
    film = Film(layout.course(), plan)
    for tick in 0..=playback.end(film).to_int_clamped() {
      lens = camera.following(film, F64(tick), frame)
      reach = lens.width * frame.height / frame.width / 2.0
      expect left <= lens.x - lens.width / 2.0 and lens.x + lens.width / 2.0 <= right
      expect -1400.0 <= lens.y - reach and lens.y + reach <= horizon + 700.0
    }
  }
}
