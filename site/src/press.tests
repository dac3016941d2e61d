// Presses on the picture: steering, dragging a piece, and what calls a press off.
import test_tabs { BrowserTab, css, open_tab }
import ./player {
  Hand, at_bump, at_haystack, billing, chosen, heading, open_phone, open_touch_screen, pieces,
  pixel, readings, report, run_race, won,
}

with test_tabs

test "dragging on the track sets the heading, and hovering doesn't" {
  tab = open_tab("/")
  Hand.mouse.slide(tab, 570.0, left: 100.0)
  expect heading(tab) == "straight"
  Hand.mouse.press(tab, 570.0, left: 100.0)
  expect heading(tab) == "10° left"
  Hand.mouse.slide(tab, 1000.0, left: -70.0)
  Hand.mouse.lift(tab)
  Hand.mouse.slide(tab, 300.0)
  expect heading(tab) == "4° right"
}

test "a touch that becomes a scroll leaves the heading as it was" {
  tab = open_touch_screen("/")
  Hand.finger.press(tab, 570.0, left: 100.0)
  expect heading(tab) == "10° left"
  tab.cancel_touch()
  expect heading(tab) == "straight"
}

test "a touch with two fingers that becomes a scroll leaves the heading as it was" {
  tab = open_touch_screen("/")
  Hand.finger.press(tab, 570.0, left: 100.0)
  Hand.second_finger.press(tab, 650.0, left: 100.0)
  tab.cancel_touch()
  expect heading(tab) == "straight"
}

type Stray = rests | slides | taps

test "the first finger steers, whatever the others do meanwhile" {
  set_time_limit(120s)
  tab = open_touch_screen("/")
  is_taken_over = each(true, false)
  for stray in Stray.all {
    tab.type("Heading", "-2")
    Hand.finger.press(tab, 570.0, left: 100.0)
    Hand.second_finger.press(tab, 1000.0, left: -70.0)
    if stray == :slides { Hand.second_finger.slide(tab, 1010.0, left: -70.0) }
    if stray == :taps { Hand.second_finger.lift(tab) }
    expect heading(tab) == "10° left"

    if is_taken_over {
      tab.cancel_touch()
    } else {
      Hand.finger.lift(tab)
      if stray != :taps { Hand.second_finger.lift(tab) }
    }

    expect heading(tab) == if is_taken_over { "2° left" } else { "10° left" }
  }
}

test "a press beside the results puts them away without steering" {
  tab = open_tab("/")
  run_race(tab, 20, 0, 6)
  Hand.mouse.press(tab, -50.0, left: 140.0)
  Hand.mouse.slide(tab, 570.0, left: 100.0)
  Hand.mouse.lift(tab)
  expect tab.is_visible("Release!") and heading(tab) == "straight"
}

test "a press that's called off doesn't give one event another's heading" {
  set_time_limit(120s)
  tab = open_phone("/?event=1&clicks=20&heading=-7&grip=6")
  Hand.finger.press(tab, 570.0, left: 100.0)
  tab.press_in("Event 1: The First Bump", "right")
  tab.cancel_touch()
  expect billing(tab) == "2. Hold Tight" and readings(tab) == "20 clicks, straight, 6"
}

test "a piece follows a drag without steering, and one Undo takes the whole drag back" {
  set_time_limit(120s)
  tab = open_tab("/?event=workshop")
  Hand.mouse.press(tab, at_haystack)
  for (along, left) in [(700.0, 80.0), (900.0, -40.0), (600.0, 0.0)] {
    Hand.mouse.slide(tab, along, left: left)
  }

  Hand.mouse.lift(tab)
  expect pieces(tab)[2] == "Haystack at 700" and tab.value("Across") == "0"
  expect heading(tab) == "straight"
  run_race(tab, 17, -4, 9)
  expect report(tab)[0] == "He landed 7 mm behind the saddle's center, with 529 mm to go."
  expect won(tab) == ["Reunion", "Brass ring"]
  tab.press("ctrl+z")
  expect pieces(tab)[2] == "Haystack at 730" and tab.is_disabled("Undo")

  // Open track still steers.
  Hand.mouse.tap(tab, 1000.0, left: 70.0)
  expect heading(tab) == "4° left"
}

test "a press that moves only 2 pixels chooses a piece, and doesn't drag it" {
  set_time_limit(120s)
  tab = open_tab("/?event=workshop")
  tab.resize(1366, 768)
  (x, y) = pixel(tab, at_haystack, 0.0, 0.0)
  Hand.mouse.press(tab, at_haystack)
  tab.point_at(css("#stage"), x + 2.0, y)
  Hand.mouse.lift(tab)
  expect chosen(tab) == "Haystack at 730" and tab.is_disabled("Undo")
}

test "Ctrl+Z during a drag puts the piece back, and the rest of the press does nothing" {
  set_time_limit(120s)
  tab = open_tab("/?event=workshop")
  Hand.mouse.press(tab, at_haystack)
  Hand.mouse.slide(tab, 700.0)
  expect chosen(tab) == "Haystack at 600"
  tab.press("ctrl+z")
  expect chosen(tab) == "Haystack at 730"
  Hand.mouse.slide(tab, 1000.0, left: 70.0)
  Hand.mouse.lift(tab)
  expect chosen(tab) == "Haystack at 730" and heading(tab) == "straight" and tab.is_disabled("Undo")
}

test "a right click neither chooses a piece nor steers" {
  set_time_limit(120s)
  tab = open_tab("/?event=workshop")
  for (along, left) in [(at_haystack, 0.0), (1000.0, 70.0)] {
    Hand.mouse.slide(tab, along, left: left)
    tab.right_click(css("#stage"))
    expect chosen(tab) == "Bump at 1100" and heading(tab) == "straight"
  }
}

test "a bump can't be dragged nearer the finish than 100, and throws him far past it from there" {
  set_time_limit(120s)
  tab = open_tab("/?event=workshop")
  player.restart_from(tab, "A bare track")
  tab.click("Add bump")
  player.set_figure(tab, "Size", 6)
  Hand.mouse.drag(tab, at_bump, 1400.0)
  expect pieces(tab)[0] == "Bump at 100"
  run_race(tab, 24, 0, 1)
  expect report(tab)[0]
    == "He came down 124 mm behind the saddle's center, and can reach only 18 mm. He was 840 mm past the line, where no landing counts."
}

test "neither a drag that's under way nor a key changes the course once the bird is released" {
  set_time_limit(120s)
  tab = open_tab("/?event=workshop")
  tab.set_frame_rate(4)
  Hand.mouse.press(tab, at_haystack)
  Hand.mouse.slide(tab, 600.0)
  tab.press("r")
  Hand.mouse.slide(tab, 800.0)
  Hand.mouse.lift(tab)
  for key in ["left", "delete", "ctrl+z"] { tab.press_in(css("#stage"), key) }
  expect tab.is_visible("Skip to the finish") and pieces(tab)[2] == "Haystack at 700"
}

test "on a phone, each of three bumps in a heap can be chosen and dragged, without steering or scrolling" {
  set_time_limit(120s)
  tab = open_phone("/?event=workshop&clicks=20&heading=0&grip=20")
  for control in ["Restart from…", "A bare track"] { tab.tap(control) }
  for nudges in [2, 1, 0] {
    for control in ["Add bump", "Decrease size", "Decrease size"] { tab.tap(control) }
    for _ in 0..nudges { tab.tap("Decrease place") }
  }

  before = tab.bounding_box(css("#stage"))
  for (place, moved) in [("1090", "860"), ("1095", "865"), ("1100", "870")] {
    Hand.finger.tap(tab, 205.0, left: 60.0)
    expect tab.value("Place") == place

    // This goes 50 pixels to the right, and 120 up into the sky.
    Hand.finger.press(tab, 205.0, left: 60.0)
    Hand.finger.slide(tab, -9.0, left: 1112.0)
    Hand.finger.lift(tab)
    expect tab.value("Place") == moved and tab.bounding_box(css("#stage")) == before
  }

  expect heading(tab) == "straight" and tab.is_disabled("Add bump")
}

test "a second finger neither steers nor takes over a drag, and an interrupted one is put back" {
  set_time_limit(120s)
  tab = open_touch_screen("/?event=workshop")
  Hand.finger.press(tab, at_haystack)
  Hand.finger.slide(tab, 600.0)
  Hand.second_finger.press(tab, 1000.0, left: -70.0)
  Hand.second_finger.slide(tab, 1040.0, left: -70.0)
  expect pieces(tab)[2] == "Haystack at 700" and heading(tab) == "straight"
  tab.cancel_touch()
  expect pieces(tab)[2] == "Haystack at 730" and tab.is_disabled("Undo")
}

// What else may be done while a finger drags the haystack to 600, and where that leaves it.
table Interruption | place: Int {
  arrow_key        | 595
  held_key         | 595
  figure_box       | 600
  title_box        | 600
  other_piece      | 600
  other_tab        | 600
}

test "once something else has ended a drag, no finger moves, chooses or steers until it's lifted" {
  set_time_limit(240s)
  is_called_off = each(false, true)
  (tab, other) = (open_touch_screen("/?event=workshop"), open_tab("/?event=workshop"))
  for cause in Interruption.all {
    player.restart_from(tab, "1. The First Bump")
    tab.focus(css("#stage"))
    if cause == :held_key { tab.key_down("right") }
    Hand.finger.press(tab, at_haystack)
    Hand.finger.slide(tab, 700.0)
    match cause {
      :arrow_key => tab.press("right")
      :held_key => {
        tab.key_repeat("right")
        tab.key_up("right")
      }
      :figure_box => tab.focus("Radius")
      :title_box => tab.focus("Title")
      :other_piece => tab.type("Chosen piece", "Ring at 800")
      :other_tab => other.type("Title", "Changed")
    }

    before = chosen(tab)
    Hand.finger.slide(tab, 900.0)
    Hand.second_finger.tap(tab, 1100.0, left: 100.0)
    if is_called_off { tab.cancel_touch() } else { Hand.finger.lift(tab) }
    expect (cause, pieces(tab)[2]) == (cause, "Haystack at {cause.place}")
    expect (cause, chosen(tab), heading(tab)) == (cause, before, "straight")
  }
}

test "a drag moves nothing while another event is on show, and goes on back in the Workshop" {
  set_time_limit(120s)
  tab = open_touch_screen("/?event=workshop")
  Hand.finger.press(tab, at_haystack)
  Hand.finger.slide(tab, 700.0)
  tab.press_in("Workshop", "left")
  Hand.finger.slide(tab, 800.0, left: 100.0)
  expect billing(tab) == "8. The Grand Ostrich National" and heading(tab) == "straight"
  tab.press("right")
  expect chosen(tab) == "Haystack at 600"
  Hand.finger.slide(tab, 900.0)
  expect chosen(tab) == "Haystack at 400"
}

test "rotating the phone with a finger on the chosen piece changes nothing, and later presses work" {
  set_time_limit(240s)
  tab = open_phone("/?event=workshop")
  counts = "Plans that win: Reunion 395, Bullseye 79, Brass ring 39."
  expect player.inspect(tab) == counts
  Hand.finger.press(tab, at_bump)
  tab.resize(844, 390)
  Hand.finger.lift(tab)
  expect chosen(tab) == "Bump at 1100" and player.finding(tab) == counts
  Hand.finger.tap(tab, at_haystack)
  expect chosen(tab) == "Haystack at 730"
  tab.tap("Event 2: Hold Tight")
  Hand.finger.tap(tab, 570.0, left: 100.0)
  expect heading(tab) == "10° left"
}

test "rotating the phone calls off a drag, and a change of height alone doesn't" {
  set_time_limit(120s)
  tab = open_phone("/?event=workshop")
  Hand.finger.press(tab, at_haystack)
  Hand.finger.slide(tab, 700.0)
  expect pieces(tab)[2] == "Haystack at 600"
  tab.resize(844, 390)
  Hand.finger.slide(tab, 900.0)
  Hand.finger.lift(tab)
  expect pieces(tab)[2] == "Haystack at 730" and tab.is_disabled("Undo")

  tab.resize(390, 844)
  Hand.finger.press(tab, at_haystack)
  Hand.finger.slide(tab, 700.0)
  tab.resize(390, 500)
  Hand.finger.lift(tab)
  expect pieces(tab)[2] == "Haystack at 600"
}

// What a press leaves behind if it's seen through, and if it's called off. Two bumps are in a heap,
// and the first is chosen.
table Gesture | from: F64   | to: F64?    | done: Str                   | called_off: Str {
  steer       | 1000.0      | some(570.0) | "Bump at 1100, 10° left"    | "Bump at 1100, straight"
  tap_heap    | at_bump     | none        | "Bump at 1095, straight"    | "Bump at 1100, straight"
  tap_other   | at_haystack | none        | "Haystack at 730, straight" | "Haystack at 730, straight"
  drag        | at_haystack | some(700.0) | "Haystack at 600, straight" | "Haystack at 730, straight"
}

fn start_gesture(tab: BrowserTab, gesture: Gesture, hand: Hand) {
  hand.press(tab, gesture.from)
  if gesture.to is some(to) {
    hand.slide(tab, to, left: if gesture == :steer { 100.0 } else { 0.0 })
  }
}

fn outcome(tab: BrowserTab) -> Text { "{chosen(tab)}, {heading(tab)}" }

fn start_over(tab: BrowserTab) {
  player.restart_from(tab, "1. The First Bump")
  tab.click("Add bump")
  player.set_figure(tab, "Place", 1095)
  tab.type("Chosen piece", "Bump at 1100")
  tab.type("Heading", "0")
}

// In the last pair of windows, the picture's width follows the window's height.
test "any press is called off just if the window's width changes, and the next one works" {
  set_time_limit(240s)
  (hand, before, after) = each(
    (Hand.finger, (390, 844), (844, 390)),
    (Hand.finger, (844, 390), (390, 844)),
    (Hand.finger, (390, 844), (391, 844)),
    (Hand.finger, (390, 844), (390, 500)),
    (Hand.mouse, (1280, 800), (600, 800)),
    (Hand.mouse, (1366, 768), (1366, 600)),
  )
  tab = open_phone("/?event=workshop")
  for gesture in Gesture.all {
    tab.resize(before.0, before.1)
    start_over(tab)
    start_gesture(tab, gesture, hand)
    tab.resize(after.0, after.1)
    if after.0 != before.0 { hand.slide(tab, 900.0, left: -100.0) }
    hand.lift(tab)
    expect outcome(tab) == if after.0 == before.0 { gesture.done } else { gesture.called_off }

    start_over(tab)
    start_gesture(tab, gesture, hand)
    hand.lift(tab)
    expect outcome(tab) == gesture.done
  }
}
