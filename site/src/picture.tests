// What the picture shows, read back from its pixels.
import test_tabs { BrowserTab, TestColor, becomes_true, css, open_tab, wait }
import ./invitation
import ./player { Hand, at_bump, color, has_ghost, pixel, won }

with test_tabs

fn is_red(it: TestColor) -> Bool { it.r > 150 and it.g < 130 and it.b < 110 }

test "the chalked route follows the heading" {
  tab = open_tab("/")
  tab.type("Heading", "-5")

  // Five degrees is 87.5 mm in 1000. The line is dashed, so this looks along a stretch of it.
  stretch = [1000.0, 1005.0, 1010.0, 1015.0]
  expect stretch.any(x => is_red(color(tab, x, 0.0875 * x, 0.0)))
  expect not stretch.any(x => is_red(color(tab, x, -0.0875 * x, 0.0)))
}

// The mark is a ring on the ground, with a radius of 12 mm.
fn is_marked(tab: BrowserTab, along: F64) -> Bool {
  [-13.0, -12.0, -11.0].any(left => is_red(color(tab, along - 2.0, left, 0.0)))
}

test "the chalked flight ends where he'll come down" {
  tab = open_tab("/")

  // The model in model.tests has him down at 988 mm with 20 clicks, and at 891 mm with 18.
  expect is_marked(tab, 988.0) and not is_marked(tab, 891.0)
  tab.type("Spring", "18")
  expect is_marked(tab, 891.0) and not is_marked(tab, 988.0)
}

test "a bird that finishes alone is drawn 70 mm past the line, with an empty saddle" {
  tab = open_tab("/")
  tab.set_reduced_motion(true)
  expect not is_red(color(tab, 1372.0, 0.0, 57.0))
  player.run_race(tab, 20, 0, 6)
  expect is_red(color(tab, 1372.0, 0.0, 57.0))

  // A jockey's cap would be here.
  expect not is_red(color(tab, 1381.0, 0.0, 94.0))
  tab.click("Try again")
  expect is_red(color(tab, 9.0, 0.0, 94.0))
}

test "the camera goes after a bird that overruns, unless motion is reduced" {
  tab = open_tab("/?event=6")
  is_reduced = each(false, true)
  tab.set_reduced_motion(is_reduced)
  player.run_race(tab, 24, -3, 10)
  wait(1s)

  // Either the puddle is where it always was, or the saddle is 70 mm from the picture's right side.
  expect (color(tab, 490.0, 35.0, 0.0).r < 190) == is_reduced
  expect is_red(color(tab, 1432.0, 0.0, 0.0)) == not is_reduced
}

test "the last try leaves a ghost where he came down, but not in another event" {
  tab = open_tab("/")
  tab.set_reduced_motion(true)
  player.run_race(tab, 20, 0, 6)
  tab.click("Try again")
  expect has_ghost(tab)
  tab.click("Event 2: Hold Tight")
  expect not has_ghost(tab)
}

fn is_yellow(it: TestColor) -> Bool { it.r > 245 and it.b < 135 }

test "the ring lights up only for a flight that will reach it" {
  tab = open_tab("/")
  expect not is_yellow(color(tab, 510.0, -15.0, 171.0))
  player.set_dials(tab, 17, -4, 9)
  expect is_yellow(color(tab, 510.0, -15.0, 171.0))
}

test "event 5's ring stays dark for a plan that wins it, and the caption says why" {
  tab = open_tab("/?event=5")
  player.set_dials(tab, 18, 1, 9)
  expect not is_yellow(color(tab, 965.0, 15.0, 216.0))
  expect tab.has_text(
    css(".billing p"),
    "The ring is won on the second flight, which isn't chalked, so it won't light.",
  )

  player.run_race(tab, 18, 1, 9)
  expect won(tab) == ["Reunion", "Bullseye", "Brass ring"]
}

// Event 1's ring has a blue balloon 70 mm above it, which goes when he takes the ring.
fn has_balloon(tab: BrowserTab, left: F64) -> Bool { color(tab, 505.0, left, 256.0).r < 60 }

test "the ring hangs until the moment when he grabs it, and stays if he doesn't" {
  set_time_limit(120s)
  tab = open_tab("/")
  tab.set_reduced_motion(true)
  tab.set_frame_rate(10)
  player.run_race(tab, 18, 0, 6)
  expect has_balloon(tab, -15.0)

  // He reaches it in tick 136, and the film plays 85 ticks a second.
  player.set_dials(tab, 17, -4, 9)
  tab.click("Release!")
  wait(1400ms)
  expect has_balloon(tab, -15.0)
  wait(500ms)
  expect not has_balloon(tab, -15.0)
}

// The model has the bird at 580 mm and 61 mm to the right when he lands, which is in the hay.
test "a landing in a haystack can be seen" {
  set_time_limit(120s)
  tab = open_tab("/?event=1&clicks=9&heading=-6&grip=1")
  tab.set_reduced_motion(true)
  tab.set_frame_rate(10)
  expect color(tab, 578.0, -61.0, 35.0).r > 200
  tab.click("Release!")

  // The bird's body is dark.
  expect becomes_true(4s, () => color(tab, 578.0, -61.0, 35.0).r < 170)
}

// How many rows of the picture have the rule's cream ink in them, where its last number is.
fn height_of_zero(tab: BrowserTab) -> Int {
  (x, top) = pixel(tab, 1300.0, -150.0, -12.0)
  bottom = tab.bounding_box(css("#stage")).height - 1.0
  var rows = 0
  for y in top.to_int_clamped()..bottom.to_int_clamped() {
    is_inked =
      [-2.0, -1.0, 0.0, 1.0, 2.0].any(dx => tab.color_at(css("#stage"), x + dx, F64(y)).b > 150)
    if is_inked { rows += 1 }
  }

  rows
}

// A digit is about two thirds as tall as its type.
test "the rule's numbers can be read on a phone, even if the window was wide at first" {
  set_time_limit(120s)
  tab = open_tab("/?event=8&clicks=22&heading=-12&grip=16")
  tab.resize(600, 844)
  tab.resize(390, 844)
  expect height_of_zero(tab) >= 6
}

// Type of 10 pixels is 46 mm here. The tags are then 224 by 69 mm, and their middles are at these
// places, as if they stood on the track's center line.
test "on a phone, both of event 8's tags are drawn large, one above the other" {
  set_time_limit(120s)
  tab = open_tab("/?event=8&clicks=22&heading=-12&grip=16")
  tab.resize(390, 844)
  held = (49.0, 169.0)
  thrown = (141.0, 250.0)
  for along in [-100.0, 100.0] {
    expect color(tab, held.0 + along, 0.0, held.1).b > 200
    expect is_red(color(tab, thrown.0 + along, 0.0, thrown.1))
  }

  // There's lettering 9 mm above the middle of each, where the usual type wouldn't reach.
  across = List.filled_by(20, i => 5.0 * F64(i) - 50.0)
  expect across.any(along => color(tab, held.0 + along, 0.0, held.1 + 9.0).r < 150)
  expect across.any(along => color(tab, thrown.0 + along, 0.0, thrown.1 + 9.0).g > 150)
}

test "the picture and the chalk follow a change, and the last try's ghost goes" {
  set_time_limit(120s)
  tab = open_tab("/?event=workshop")
  tab.set_reduced_motion(true)
  player.run_race(tab, 20, 0, 6)
  tab.click("Try again")
  wait(1s)
  expect has_ghost(tab) and is_marked(tab, 988.0)
  Hand.mouse.drag(tab, at_bump, 100.0)
  expect not has_ghost(tab) and not is_marked(tab, 988.0)
}

test "the picture follows a flip, and the ghost goes unless the flip moved no piece" {
  set_time_limit(120s)
  tab = open_tab("/?event=workshop")
  tab.set_reduced_motion(true)
  tab.type("Chosen piece", "Ring at 800")
  across = each(100, 0)
  player.set_figure(tab, "Across", across)
  player.run_race(tab, 20, 0, 6)
  tab.click("Try again")
  wait(1s)
  expect has_ghost(tab)
  expect has_balloon(tab, -F64(across)) == (across == 0)
  tab.click("Flip")
  expect has_ghost(tab) == (across == 0)
  expect has_balloon(tab, -F64(across))
}

test "hay and water at the side of the track don't spill over the rule or the grass" {
  set_time_limit(120s)
  tab = open_tab("/?event=workshop")
  for kind in ["haystack", "puddle"] {
    tab.click("Add {kind}")
    player.set_figure(tab, "Across", -150)
    player.set_figure(tab, "Radius", 120)
  }

  expect color(tab, 900.0, -140.0, 0.0).b > 190 and color(tab, 750.0, -150.0, 10.0).b < 140
  expect is_red(color(tab, 750.0, -150.0, -20.0))
  expect color(tab, 860.0, -150.0, -52.0) == color(tab, 200.0, -150.0, -52.0)
}

// This looks along the middle of each tag, for its paper and its lettering. `size` is its type's.
test "three bumps in a heap have their three tags drawn, one above the other" {
  set_time_limit(120s)
  tab = open_tab("/?event=workshop&clicks=20&heading=0&grip=20")
  player.restart_from(tab, "A bare track")
  for place in [1100, 1095, 1090] {
    tab.click("Add bump")
    player.set_figure(tab, "Place", place)
    player.set_figure(tab, "Size", 2)
  }

  for (width, height, size) in [(1366, 768, 17.0), (390, 844, 46.0)] {
    tab.resize(width, height)
    for row in 0..3 {
      line = List.filled_by(16, i => {
        color(
          tab,
          200.0 - size * (0.4 + 0.2 * F64(i)),
          0.0,
          135.0 + size * (0.75 + 1.75 * F64(row)),
        )
      })

      expect line.any(it => it.g > 235 and it.b > 210) and line.any(it => it.r < 110)
    }
  }
}

test "made courses have event 8's lilac sky, and earlier events a greener one" {
  set_time_limit(120s)
  tab = open_tab("/?{invitation.blue_query}")
  tab.resize(1366, 768)
  for (place, is_lilac) in [
    ("Guest", true),
    ("Event 1: The First Bump", false),
    ("Workshop", true),
    ("Event 6: Running on Empty", false),
    ("Event 8: The Grand Ostrich National", true),
  ] {
    tab.click(place)
    sky = tab.color_at(css("#stage"), 10.0, 10.0)
    expect if is_lilac { sky.r > sky.g } else { sky.g > sky.r }
  }
}
