import test_tabs { BrowserTab, TestColor, becomes_true, css, open_tab }
import ./card
import ./player { billing, report, run_race }

with test_tabs

fn headlines(tab: BrowserTab) -> List<Text> { tab.texts(css(".report > :is(.stamp, h3)")) }

test "a race that's watched to its end gets a photo finish" {
  set_time_limit(120s)
  tab = open_tab("/")
  tab.set_frame_rate(10)
  tab.click("Release!")
  expect becomes_true(8s, () => tab.is_visible("Photo finish"))
  expect headlines(tab) == ["No race", "They finish separately"]
  expect report(tab) == [
    "He came down 29 mm behind the saddle's center, and can reach only 18 mm.",
    "The bird got away. Try fewer clicks, or more hay or water in its path.",
  ]
  expect not tab.is_visible("Next event")

  // The page's advice is good.
  tab.click("Wind less")
  expect not tab.is_visible("Photo finish")
  tab.click("Release!")
  tab.click("Skip to the finish")
  expect tab.is_visible("The race counts")
}

test "a miss beyond the finish is reported as one" {
  tab = open_tab("/?event=6")
  run_race(tab, 24, -3, 10)
  expect report(tab) == [
    "He came down 162 mm behind the saddle's center, and can reach only 18 mm. He was 583 mm past the line, where no landing counts.",
    "Shorten the flight with fewer clicks or a tighter grip.",
  ]
}

test "a race that counts leads on to the next event" {
  tab = open_tab("/")
  run_race(tab, 18, 0, 6)
  expect headlines(tab) == ["The race counts", "Together again!"]
  expect report(tab) == [
    "He landed 8 mm ahead of the saddle's center, with 417 mm to go.",
    "They crossed the line in 3.79 s.",
  ]
  tab.click("Next event")
  expect billing(tab) == "2. Hold Tight" and tab.is_focused("Release!")
}

test "a race that counts in the last event offers no next event" {
  tab = open_tab("/")
  tab.click("Event 8: The Grand Ostrich National")
  run_race(tab, 22, -12, 16)
  expect tab.is_visible("The race counts") and not tab.is_visible("Next event")
}

// Each end of each dial is in a race that would end differently one notch short of it.
// The figures are the model's.
test "the race that's played is the one on the dials, right to their ends" {
  set_time_limit(120s)
  tab = open_tab("/")
  tab.set_reduced_motion(true)
  races = [
    (24, 15, 20, "He was in the saddle when they met a fence."),
    (24, 15, 19, "He came down 288 mm behind and left of"),
    (23, -15, 1, "He came down 533 mm behind and right of"),
    (1, 0, 1, "They stopped 1230 mm short"),
  ]
  for (clicks, heading, grip, finding) in races {
    run_race(tab, clicks, heading, grip)
    expect report(tab)[0].starts_with(finding)
  }
}

test "each event is run on its own course" {
  set_time_limit(120s)
  tab = open_tab("/")
  tab.set_reduced_motion(true)
  for i, time in ["3.79", "3.97", "4.13", "3.64", "3.80", "5.00", "4.18", "3.15"] {
    if i > 0 { tab.click("Next event") }
    tip = card.tip_for(card.fixtures[i])
    run_race(tab, tip.clicks, tip.heading, tip.grip)
    expect report(tab)[1] == "They crossed the line in {time} s."
  }
}

// Reads a pixel of the photograph, which is 900 wide.
fn color_in_photo(tab: BrowserTab, x: F64, y: F64) -> TestColor {
  scale = tab.bounding_box(css("#photo")).width / 900.0
  tab.color_at(css("#photo"), x * scale, y * scale)
}

fn has_red_ink(tab: BrowserTab, x: F64, y: F64) -> Bool {
  color = color_in_photo(tab, x, y)
  color.r > 180 and color.g < 100
}

// Whether a row of the photograph has any of the cream in which its plates are lettered.
fn has_lettering(tab: BrowserTab, from: Int, to: Int, y: F64) -> Bool {
  for x in from..to by 2 {
    if color_in_photo(tab, F64(x), y).b > 205 { return true }
  }

  false
}

// What the plates say is proved in art/photo.stet. This sees that it can be seen.
test "the photograph has a clock, and a figure unless it's of an obstacle" {
  set_time_limit(120s)
  tab = open_tab("/?event=3")
  tab.set_reduced_motion(true)
  run_race(tab, 17, 6, 5)
  expect has_lettering(tab, 40, 136, 43.0)
  expect has_red_ink(tab, 369.0, 23.0) and has_lettering(tab, 330, 410, 45.0)

  // He lands in the saddle, and they then meet a fence.
  run_race(tab, 16, -8, 13)
  expect report(tab)[0] == "He was in the saddle when they met a fence."
  expect has_lettering(tab, 40, 136, 43.0)
  expect not has_red_ink(tab, 369.0, 23.0)
}

// The cream pixels along one row of a plate.
fn lettering(tab: BrowserTab, from: Int, to: Int, y: F64) -> List<Bool> {
  var row = List<Bool>()
  for x in from..to by 3 { row.push(color_in_photo(tab, F64(x), y).b > 150) }

  row
}

test "the plates are lettered alike for one race, and differently for another time and distance" {
  set_time_limit(120s)
  tab = open_tab("/")
  tab.set_reduced_motion(true)
  var clocks = List<List<Bool>>(), figures = List<List<Bool>>()
  for (clicks, grip) in [(20, 6), (17, 10), (20, 6)] {
    run_race(tab, clicks, 0, grip)
    clocks.push(lettering(tab, 46, 112, 47.0))
    figures.push(lettering(tab, 318, 360, 47.0))
  }

  for rows in [clocks, figures] { expect rows[0] != rows[1] and rows[0] == rows[2] }
}

// The inset's center is at (788, 112), and a miss of more than 25 mm is drawn 76 pixels from it.
test "the photograph shows which side of the saddle he came down on" {
  tab = open_tab("/")
  tab.set_reduced_motion(true)
  run_race(tab, 20, 0, 6)
  expect has_red_ink(tab, 713.0, 112.0) and not has_red_ink(tab, 863.0, 112.0)
  run_race(tab, 17, 0, 10)
  expect has_red_ink(tab, 863.0, 112.0) and not has_red_ink(tab, 713.0, 112.0)

  // This one is 171 mm behind and 278 mm to the left.
  run_race(tab, 18, 15, 3)
  expect has_red_ink(tab, 748.0, 47.0) and not has_red_ink(tab, 748.0, 177.0)
}

// He's 29 mm behind, in a picture that's 240 mm wide and centered 22 mm ahead of the pair.
test "the photograph's red hairline goes through the jockey" {
  tab = open_tab("/")
  tab.set_reduced_motion(true)
  run_race(tab, 20, 0, 6)
  nearby = [-4.0, -2.0, 0.0, 2.0, 4.0]
  expect nearby.any(dx => has_red_ink(tab, 315.0 + dx, 300.0))
  expect not nearby.any(dx => has_red_ink(tab, 423.0 + dx, 300.0))
}
