import test_tabs { BrowserTab, becomes_true, css, open_tab, wait }
import ./player { Hand, billing, grip_note, heading, readings }

with test_tabs

test "the page opens on the first event, and any other can be chosen" {
  tab = open_tab("/")
  expect billing(tab) == "1. The First Bump"
  tab.click("Event 4: Market Day")
  expect billing(tab) == "4. Market Day"
  expect tab.texts(css("[aria-selected=true] .numeral")) == ["4"]
}

test "the dials turn in whole steps, and stop at their ends" {
  tab = open_tab("/")
  expect readings(tab) == "20 clicks, straight, 6"
  for _ in 0..5 { tab.click("Wind more") }
  tab.click("Steer left")
  tab.click("Loosen grip")
  expect readings(tab) == "24 clicks, 1° left, 5"
  tab.type("Spring", "1")
  tab.click("Wind less")
  tab.type("Heading", "7")
  expect readings(tab) == "1 click, 7° right, 5"
}

test "the grip's note follows the dials" {
  tab = open_tab("/")
  tab.click("Event 2: Hold Tight")
  tab.type("Spring", "18")
  expect grip_note(tab) == "A jolt of 8.2 throws him."
  tab.type("Grip", "9")
  expect grip_note(tab) == "He holds 8.2, and 14.9 throws him."
}

test "the spring only runs down during a race, and the dials are locked until it's over" {
  set_time_limit(120s)
  tab = open_tab("/")
  tab.set_frame_rate(10)
  tab.click("Release!")
  expect tab.texts(css(".clicks small")) == ["20 clicks left."]
  expect ["Wind more", "Spring", "Heading", "Grip"].all(control => tab.is_disabled(control))
  Hand.mouse.tap(tab, 570.0, left: 100.0)

  // At 85 ticks a second, this is about 115 ticks, of which 100 make four whole clicks.
  wait(1350ms)
  expect tab.texts(css(".clicks small")) == ["16 clicks left."]
  expect becomes_true(6s, () => tab.is_visible("Run it again"))
  expect tab.is_enabled("Wind more")
  expect readings(tab) == "20 clicks, straight, 6"
}

test "a race can be skipped, run again, or called off by changing events" {
  tab = open_tab("/")
  tab.set_frame_rate(10)
  tab.click("Release!")
  tab.click("Skip to the finish")
  tab.click("Run it again")
  expect tab.texts(css(".clicks small")) == ["20 clicks left."]
  tab.click("Event 2: Hold Tight")
  wait(10s)
  expect tab.is_visible("Release!")
}

test "the sound stays off once it's been turned off" {
  tab = open_tab("/")
  expect tab.attribute("Sound", "aria-pressed") == some("true")
  tab.click("Sound")
  tab.reload()
  expect tab.attribute("Sound", "aria-pressed") == some("false")
}

test "the page and its results fit a phone" {
  tab = open_tab("/")
  tab.resize(360, 700)
  expect not tab.overflows_horizontally(css("html"))
  player.run_race(tab, 17, -4, 9)
  wait(1s)
  box = tab.bounding_box(css(".results"))
  expect box.x >= 0.0
    and box.x + box.width <= 360.0
    and box.y >= 0.0
    and box.y + box.height <= 700.0
  tab.click("Try again")
  expect tab.is_visible("Release!")
}

test "in every event, the picture keeps its width, and fits the window with the dials and Release" {
  set_time_limit(120s)
  (width, height, picture) = each((390, 844, 364.0), (1366, 768, 1299.0))
  tab = open_tab("/")
  tab.resize(width, height)
  for event in card.numbers {
    tab.visit("/?event={event}&clicks=22&heading=-12&grip=16")
    boxes = tab.bounding_boxes(css("#stage, .dial, #release"))
    expect boxes.size == 5 and boxes[0].width.round() == picture
    expect boxes.all(box => box.y >= 0.0 and box.y + box.height <= F64(height))
    expect not tab.overflows_horizontally(css("html"))
  }
}

// Each window has something else under the buttons: the track, a slider or another button.
test "a double click that puts the results or the instructions away turns no dial" {
  set_time_limit(120s)
  (width, height) = each((1280, 800), (844, 390), (390, 870))
  tab = open_tab("/")
  tab.set_reduced_motion(true)
  tab.resize(width, height)
  for (keys, button) in [
    (["r", "r"], "Try again"),
    (["r", "r"], "Next event"),
    (["?"], "To the races"),
  ] {
    tab.visit("/?event=1&clicks=18&heading=0&grip=6")
    for key in keys { tab.press(key) }
    tab.double_click(button)
    wound = if button == "Next event" { "20 clicks" } else { "18 clicks" }
    expect readings(tab) == "{wound}, straight, 6" and tab.is_visible("Release!")
  }
}

// The spot is near the start. While the instructions are open, their backdrop is over it.
fn double_click_beside(tab: BrowserTab, target: Str) {
  corner = tab.bounding_box(css(target))
  tab.point_at(css(target), 100.0 - corner.x, 300.0 - corner.y)
  tab.double_click(css(target))
}

test "nor does one on the track beside them, though a later press steers" {
  tab = open_tab("/")
  tab.set_reduced_motion(true)
  target = each("#stage", "dialog")
  if target == "dialog" { tab.press("?") } else { player.run_race(tab, 20, 0, 6) }
  double_click_beside(tab, target)
  expect tab.count(css("dialog")) == 0
  expect readings(tab) == "20 clicks, straight, 6" and tab.is_visible("Release!")
  wait(1s)
  double_click_beside(tab, "#stage")
  expect heading(tab) == "15° left"
}

test "pressing things at random breaks nothing" {
  set_time_limit(120s)
  tab = open_tab("/")
  tab.set_frame_rate(4)
  tab.run_random_steps(60)
}

test "nor does it in the Workshop" {
  set_time_limit(240s)
  tab = open_tab("/?event=workshop")
  tab.set_frame_rate(4)
  tab.run_random_steps(60)
}

test "the whole Workshop fits a laptop, and a phone is scrolled back to the picture for a race" {
  set_time_limit(120s)
  tab = open_tab("/?event=workshop")
  tab.set_frame_rate(4)
  tab.resize(1366, 768)
  tab.click("Add awning")
  expect tab.bounding_boxes(css(".toy, .bench, .controls, .office, footer"))
    .all(box => box.y + box.height <= 768.0)

  tab.resize(320, 640)
  expect not tab.overflows_horizontally(css("html"))
  tab.click("Release!")
  expect becomes_true(2s, () => tab.bounding_box(css("#stage")).y.round() >= 0.0)
}

test "a guest event fits the window as the others do, even with the widest title" {
  set_time_limit(120s)
  (width, height) = each((390, 844), (1366, 768))
  tab = open_tab("/?title={"W".repeat(40)}&{invitation.ducks_query.cut('&').1 else ""}")
  tab.resize(width, height)
  boxes = tab.bounding_boxes(css("#stage, .dial, #release"))
  expect tab.is_visible("Guest")
    and boxes.all(box => box.y >= 0.0 and box.y + box.height <= F64(height))
  expect not tab.overflows_horizontally(css("html, .billing"))
}

// Scrolling stops at a whole pixel.
fn is_in_window(tab: BrowserTab, target: Str, height: Int) -> Bool {
  box = tab.bounding_box(css(target))
  box.y > -1.0 and box.y + box.height < F64(height) + 1.0
}

test "on a phone held sideways, Release brings the picture into view, and the report follows" {
  set_time_limit(120s)
  tab = player.open_phone("/?event=1&clicks=18&heading=0&grip=6")
  tab.set_frame_rate(10)
  tab.resize(844, 390)
  tab.hover("Release!")
  expect not is_in_window(tab, "#stage", 390)
  tab.tap("Release!")
  for _ in 0..8 {
    wait(1s)
    expect is_in_window(tab, "#stage", 390)
  }

  expect is_in_window(tab, ".results", 390) and is_in_window(tab, ".finding", 390)
  expect player.report(tab)[0] == "He landed 8 mm ahead of the saddle's center, with 417 mm to go."
}

// Turns the wheel until the picture's top is at `y` in the window, or as near as the page goes.
fn put_picture_at(tab: BrowserTab, y: F64, over: Str) {
  tab.hover(css(over))
  tab.scroll_by(css(over), 0.0, tab.bounding_box(css("#stage")).y - y)
  wait(1s)
}

// The key is pressed with the dials on show, and then with the focus on the results.
test "wherever a race is started, the whole picture is in view, and the page moves only if it must" {
  set_time_limit(240s)
  (width, height) = each((844, 390), (568, 320), (1000, 400), (390, 844))
  tab = player.open_phone("/?{invitation.ducks_query}")
  tab.set_frame_rate(4)
  tab.resize(width, height)
  for place in ["Guest", "Event 1: The First Bump", "Workshop"] {
    tab.click(place)
    for y in [-200.0, 2.0, 400.0] {
      for has_results in [false, true] {
        if has_results { tab.focus("Try again") }
        put_picture_at(tab, y, if has_results { ".results" } else { "#stage" })
        (before, was_in_view) =
          (tab.bounding_box(css("#stage")), is_in_window(tab, "#stage", height))
        tab.press("r")
        wait(1s)
        expect tab.is_visible("Skip to the finish") and is_in_window(tab, "#stage", height)
        if was_in_view { expect tab.bounding_box(css("#stage")) == before }
        tab.press("r")
      }

      tab.click("Try again")
    }
  }
}

test "Release doesn't move the page where the picture and the dials fit together" {
  set_time_limit(120s)
  (width, height) = each((390, 844), (1366, 768))
  tab = player.open_phone("/")
  tab.set_frame_rate(4)
  tab.resize(width, height)
  before = tab.bounding_box(css("#stage"))
  tab.tap("Release!")
  wait(1s)
  expect tab.is_visible("Skip to the finish") and tab.bounding_box(css("#stage")) == before
}
