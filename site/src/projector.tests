// Starting a race, watching it and skipping it.
import test_tabs { becomes_true, css, open_tab, wait }
import ./player { Hand, readings }

with test_tabs

test "the spring only runs down during a race, and the dials are locked until it's over" {
  set_time_limit(120s)
  tab = open_tab("/")
  tab.set_frame_rate(10)
  tab.click("Release!")
  expect tab.texts(css(".clicks small")) == ["20 clicks left."]
  expect ["Wind more", "Spring", "Heading", "Grip"].all(control => tab.is_disabled(control))
  Hand.mouse.tap(tab, 570.0, left: 100.0)

  // At 85 ticks a second, this is about 115 ticks, of which 100 make four whole clicks.
  wait(1350ms)
  expect tab.texts(css(".clicks small")) == ["16 clicks left."]
  expect becomes_true(6s, () => tab.is_visible("Run it again"))
  expect tab.is_enabled("Wind more")
  expect readings(tab) == "20 clicks, straight, 6"
}

test "a race can be skipped, run again, or called off by changing events" {
  tab = open_tab("/")
  tab.set_frame_rate(10)
  tab.click("Release!")
  tab.click("Skip to the finish")
  tab.click("Run it again")
  expect tab.texts(css(".clicks small")) == ["20 clicks left."]
  tab.click("Event 2: Hold Tight")
  wait(10s)
  expect tab.is_visible("Release!")
}

test "a double click or a held key releases the bird without skipping the race" {
  set_time_limit(120s)
  tab = open_tab("/")
  tab.double_click("Release!")
  expect tab.is_visible("Skip to the finish")
  for key in ["r", "enter"] {
    tab.reload()
    tab.focus("Release!")
    tab.key_down(key)
    tab.key_repeat(key)
    tab.key_up(key)
    expect tab.is_visible("Skip to the finish")
  }
}
