import test_tabs { BrowserTab, css, open_tab }

with test_tabs

test "the page opens on the first event, and any other can be chosen" {
  tab = open_tab("/")
  expect tab.texts(css("h2")) == ["1. The First Bump"]
  tab.click("Event 4: Market Day")
  expect tab.texts(css("h2")) == ["4. Market Day"]
  expect tab.texts(css("nav [aria-current=true]")) == ["4"]
}

test "the dials turn in whole steps, and stop at their ends" {
  tab = open_tab("/")
  expect tab.texts(css(".reading b")) == ["20 clicks", "straight", "6"]
  for _ in 0..5 { tab.click("Wind more") }
  tab.click("Steer left")
  tab.click("Loosen grip")
  expect tab.texts(css(".reading b")) == ["24 clicks", "1° left", "5"]
  tab.type("Spring", "1")
  tab.click("Wind less")
  tab.type("Heading", "7")
  expect tab.texts(css(".reading b")) == ["1 click", "7° right", "5"]
}

test "the grip's note follows the dials" {
  tab = open_tab("/")
  tab.click("Event 2: Hold Tight")
  tab.type("Spring", "18")
  expect tab.texts(css(".grip small")) == ["A jolt of 8.2 throws him."]
  tab.type("Grip", "9")
  expect tab.texts(css(".grip small")) == ["He holds 8.2, and 14.9 throws him."]
}

// Points at a place on the track, which is given in millimeters from the start.
fn point_at_track(tab: BrowserTab, along: F64, left: F64) {
  box = tab.bounding_box(css("#stage"))
  scale = box.width / 1660.0
  tab.point_at(
    css("#stage"),
    (158.0 + along + 0.42 * left) * scale,
    box.height - (150.0 + 0.52 * left) * scale,
  )
}

test "dragging on the track sets the heading, and hovering doesn't" {
  tab = open_tab("/")
  point_at_track(tab, 570.0, 100.0)
  expect tab.texts(css(".heading b")) == ["straight"]
  tab.pointer_down()
  expect tab.texts(css(".heading b")) == ["10° left"]
  point_at_track(tab, 1000.0, -70.0)
  tab.pointer_up()
  point_at_track(tab, 300.0, 0.0)
  expect tab.texts(css(".heading b")) == ["4° right"]
}
