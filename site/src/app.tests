import test_tabs { css, open_tab }
import ./player { billing }

with test_tabs

test "the page opens on the first event, and any other can be chosen" {
  tab = open_tab("/")
  expect billing(tab) == "1. The First Bump"
  tab.click("Event 4: Market Day")
  expect billing(tab) == "4. Market Day"
  expect tab.texts(css("[aria-selected=true] .numeral")) == ["4"]
}

test "the sound stays off once it's been turned off" {
  tab = open_tab("/")
  expect tab.attribute("Sound", "aria-pressed") == some("true")
  tab.click("Sound")
  tab.reload()
  expect tab.attribute("Sound", "aria-pressed") == some("false")
}

test "pressing things at random in an event breaks nothing" {
  set_time_limit(120s)
  tab = open_tab("/")
  tab.set_frame_rate(4)
  tab.run_random_steps(60)
}

test "pressing things at random in the Workshop breaks nothing" {
  set_time_limit(240s)
  tab = open_tab("/?event=workshop")
  tab.set_frame_rate(4)
  tab.run_random_steps(60)
}
