// The second half of a double click must do nothing to what the first has uncovered.
import test_tabs { BrowserTab, css, open_tab, wait }
import ./player { heading, readings, run_race }

with test_tabs

test "a double click on Try again leaves the plan as it was" {
  tab = open_tab("/")
  tab.set_reduced_motion(true)
  run_race(tab, 20, 0, 6)
  tab.double_click("Try again")
  expect tab.is_focused("Release!")
  expect readings(tab) == "20 clicks, straight, 6"
}

// Each window has something else under the buttons: the track, a slider or another button.
test "a double click that puts the results or the instructions away turns no dial" {
  set_time_limit(120s)
  (width, height) = each((1280, 800), (844, 390), (390, 870))
  tab = open_tab("/")
  tab.set_reduced_motion(true)
  tab.resize(width, height)
  for (keys, button) in [
    (["r", "r"], "Try again"),
    (["r", "r"], "Next event"),
    (["?"], "To the races"),
  ] {
    tab.visit("/?event=1&clicks=18&heading=0&grip=6")
    for key in keys { tab.press(key) }
    tab.double_click(button)
    wound = if button == "Next event" { "20 clicks" } else { "18 clicks" }
    expect readings(tab) == "{wound}, straight, 6" and tab.is_visible("Release!")
  }
}

// The spot is near the start. While the instructions are open, their backdrop is over it.
fn double_click_beside(tab: BrowserTab, target: Str) {
  corner = tab.bounding_box(css(target))
  tab.point_at(css(target), 100.0 - corner.x, 300.0 - corner.y)
  tab.double_click(css(target))
}

test "a double click beside the results or the instructions doesn't steer, though a later press does" {
  tab = open_tab("/")
  tab.set_reduced_motion(true)
  target = each("#stage", "dialog")
  if target == "dialog" { tab.press("?") } else { run_race(tab, 20, 0, 6) }
  double_click_beside(tab, target)
  expect tab.count(css("dialog")) == 0
  expect readings(tab) == "20 clicks, straight, 6" and tab.is_visible("Release!")
  wait(1s)
  double_click_beside(tab, "#stage")
  expect heading(tab) == "15° left"
}
