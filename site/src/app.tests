import test_tabs { css, open_tab }
import ./player { Hand, at_haystack, billing, inspect, report, set_figure, won }

with test_tabs

test "the page opens on the first event, and any other can be chosen" {
  tab = open_tab("/")
  expect billing(tab) == "1. The First Bump"
  tab.click("Event 4: Market Day")
  expect billing(tab) == "4. Market Day"
  expect tab.texts(css("[aria-selected=true] .numeral")) == ["4"]
}

test "the README's first race gives the reports that it quotes" {
  set_time_limit(120s)
  tab = open_tab("/")
  for control in ["Release!", "Skip to the finish"] { tab.click(control) }
  expect report(tab) == [
    "He came down 29 mm behind the saddle's center, and can reach only 18 mm.",
    "The bird got away. Try fewer clicks, or more hay or water in its path.",
  ]
  for control in ["Try again", "Wind less", "Wind less", "Release!", "Skip to the finish"] {
    tab.click(control)
  }

  expect report(tab) == [
    "He landed 8 mm ahead of the saddle's center, with 417 mm to go.",
    "They crossed the line in 3.79 s.",
  ]
  expect won(tab) == ["Reunion"]
}

test "the README's course gets the finding that it quotes, and opens for a friend" {
  set_time_limit(240s)
  tab = open_tab("/")
  tab.click("Workshop")
  Hand.mouse.tap(tab, at_haystack)
  set_figure(tab, "Place", 700)
  expect inspect(tab) == "Plans that win: Reunion 372, Bullseye 76, Brass ring 39."
  tab.type("Title", "Later Hay")
  tab.click("Send this course")
  query = tab.copied()?.cut('?').1 else panic("a link was copied")
  expect billing(open_tab("/?{query}", browser: "friend")) == "Later Hay"
}

test "the sound stays off once it's been turned off" {
  tab = open_tab("/")
  expect tab.attribute("Sound", "aria-pressed") == some("true")
  tab.click("Sound")
  tab.reload()
  expect tab.attribute("Sound", "aria-pressed") == some("false")
}

test "pressing things at random in an event breaks nothing" {
  set_time_limit(120s)
  tab = open_tab("/")
  tab.set_frame_rate(4)
  tab.run_random_steps(60)
}

test "pressing things at random in the Workshop breaks nothing" {
  set_time_limit(240s)
  tab = open_tab("/?event=workshop")
  tab.set_frame_rate(4)
  tab.run_random_steps(60)
}
