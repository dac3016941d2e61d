// How the page fits the window, and when it scrolls.
import test_tabs { BrowserTab, becomes_true, css, open_tab, wait }
import ./card
import ./invitation
import ./player { open_phone, report, run_race }

with test_tabs

test "the page and its results fit a phone" {
  tab = open_tab("/")
  tab.resize(360, 700)
  expect not tab.overflows_horizontally(css("html"))
  run_race(tab, 17, -4, 9)
  wait(1s)
  box = tab.bounding_box(css(".results"))
  expect box.x >= 0.0
    and box.x + box.width <= 360.0
    and box.y >= 0.0
    and box.y + box.height <= 700.0
  tab.click("Try again")
  expect tab.is_visible("Release!")
}

test "in every event, the picture keeps its width, and fits the window with the dials and Release" {
  set_time_limit(120s)
  (width, height, picture) = each((390, 844, 364.0), (1366, 768, 1299.0))
  tab = open_tab("/")
  tab.resize(width, height)
  for event in card.numbers {
    tab.visit("/?event={event}&clicks=22&heading=-12&grip=16")
    boxes = tab.bounding_boxes(css("#stage, .dial, #release"))
    expect boxes.size == 5 and boxes[0].width.round() == picture
    expect boxes.all(box => box.y >= 0.0 and box.y + box.height <= F64(height))
    expect not tab.overflows_horizontally(css("html"))
  }
}

test "a guest event fits the window as the others do, even with the widest title" {
  set_time_limit(120s)
  (width, height) = each((390, 844), (1366, 768))
  tab = open_tab("/?title={"W".repeat(40)}&{invitation.ducks_query.cut('&').1 else ""}")
  tab.resize(width, height)
  boxes = tab.bounding_boxes(css("#stage, .dial, #release"))
  expect tab.is_visible("Guest")
    and boxes.all(box => box.y >= 0.0 and box.y + box.height <= F64(height))
  expect not tab.overflows_horizontally(css("html, .billing"))
}

test "the whole Workshop fits a laptop, and a phone is scrolled back to the picture for a race" {
  set_time_limit(120s)
  tab = open_tab("/?event=workshop")
  tab.set_frame_rate(4)
  tab.resize(1366, 768)
  tab.click("Add awning")
  expect tab.bounding_boxes(css(".toy, .bench, .controls, .office, footer"))
    .all(box => box.y + box.height <= 768.0)

  tab.resize(320, 640)
  expect not tab.overflows_horizontally(css("html"))
  tab.click("Release!")
  expect becomes_true(2s, () => tab.bounding_box(css("#stage")).y.round() >= 0.0)
}

// Scrolling stops at a whole pixel.
fn is_in_window(tab: BrowserTab, target: Str, height: Int) -> Bool {
  box = tab.bounding_box(css(target))
  box.y > -1.0 and box.y + box.height < F64(height) + 1.0
}

test "on a phone held sideways, Release brings the picture into view, and the report follows" {
  set_time_limit(120s)
  tab = open_phone("/?event=1&clicks=18&heading=0&grip=6")
  tab.set_frame_rate(10)
  tab.resize(844, 390)
  tab.hover("Release!")
  expect not is_in_window(tab, "#stage", 390)
  tab.tap("Release!")
  for _ in 0..8 {
    wait(1s)
    expect is_in_window(tab, "#stage", 390)
  }

  expect is_in_window(tab, ".results", 390) and is_in_window(tab, ".finding", 390)
  expect report(tab)[0] == "He landed 8 mm ahead of the saddle's center, with 417 mm to go."
}

// Turns the wheel until the picture's top is at `y` in the window, or as near as the page goes.
fn put_picture_at(tab: BrowserTab, y: F64, over: Str) {
  tab.hover(css(over))
  tab.scroll_by(css(over), 0.0, tab.bounding_box(css("#stage")).y - y)
  wait(1s)
}

// The key is pressed with the dials on show, and then with the focus on the results.
test "wherever a race is started, the whole picture is in view, and the page moves only if it must" {
  set_time_limit(240s)
  (width, height) = each((844, 390), (568, 320), (1000, 400), (390, 844))
  tab = open_phone("/?{invitation.ducks_query}")
  tab.set_frame_rate(4)
  tab.resize(width, height)
  for place in ["Guest", "Event 1: The First Bump", "Workshop"] {
    tab.click(place)
    for y in [-200.0, 2.0, 400.0] {
      for has_results in [false, true] {
        if has_results { tab.focus("Try again") }
        put_picture_at(tab, y, if has_results { ".results" } else { "#stage" })
        (before, was_in_view) =
          (tab.bounding_box(css("#stage")), is_in_window(tab, "#stage", height))
        tab.press("r")
        wait(1s)
        expect tab.is_visible("Skip to the finish") and is_in_window(tab, "#stage", height)
        if was_in_view { expect tab.bounding_box(css("#stage")) == before }
        tab.press("r")
      }

      tab.click("Try again")
    }
  }
}

test "Release doesn't move the page where the picture and the dials fit together" {
  set_time_limit(120s)
  (width, height) = each((390, 844), (1366, 768))
  tab = open_phone("/")
  tab.set_frame_rate(4)
  tab.resize(width, height)
  before = tab.bounding_box(css("#stage"))
  tab.tap("Release!")
  wait(1s)
  expect tab.is_visible("Skip to the finish") and tab.bounding_box(css("#stage")) == before
}
