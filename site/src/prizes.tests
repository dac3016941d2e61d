import test_tabs { BrowserTab, css, open_tab }
import ./player { run_race, won }

with test_tabs

fn on_display(tab: BrowserTab) -> List<Text> { tab.texts(css("footer .won b")) }

test "rosettes add up over races, belong to their event, and outlast a reload" {
  tab = open_tab("/")
  run_race(tab, 20, 0, 6)
  expect on_display(tab).is_empty()
  expect tab.texts(css("footer .prizes small"))
    == ["Finish together", "Land within 3 mm", "Grab it on the way"]
  run_race(tab, 17, -4, 9)
  expect on_display(tab) == ["Reunion", "Bullseye", "Brass ring"]

  // A worse race wins less, and takes nothing away.
  run_race(tab, 18, 0, 6)
  expect won(tab) == ["Reunion"]
  tab.reload()
  expect on_display(tab) == ["Reunion", "Bullseye", "Brass ring"]
  tab.click("Event 2: Hold Tight")
  expect on_display(tab).is_empty() and tab.texts(css(".tally")) == ["3 of 24 rosettes"]
  expect tab.count(css(".race-card button:first-of-type .won")) == 3
    and tab.count(css(".race-card .won")) == 3
}

test "a race that's called off wins nothing, in either event" {
  tab = open_tab("/")
  player.set_dials(tab, 18, 0, 6)
  tab.click("Release!")
  tab.click("Event 2: Hold Tight")
  test_tabs.wait(10s)
  expect tab.texts(css(".tally")) == ["0 of 24 rosettes"]
}

// They cross the line 5.2 s into the film, which plays for about a second more.
test "a race that has been seen to count keeps its rosette, even if the film is cut short" {
  set_time_limit(120s)
  tab = open_tab("/?event=1&clicks=18&heading=0&grip=6")
  tab.set_frame_rate(10)
  tab.click("Release!")
  test_tabs.wait(4700ms)
  expect tab.texts(css(".tally")) == ["0 of 24 rosettes"]
  test_tabs.wait(1s)
  expect tab.is_visible("Skip to the finish")
  if each(true, false) { tab.click("Event 2: Hold Tight") } else { tab.reload() }
  expect tab.texts(css(".tally")) == ["1 of 24 rosettes"]
}

test "two tabs fill the same cabinet" {
  set_time_limit(120s)
  (first, second) = (open_tab("/"), open_tab("/"))
  for tab in [first, second] { tab.set_frame_rate(4) }
  second.click("Event 2: Hold Tight")
  player.set_dials(second, 18, 0, 10)
  second.click("Release!")
  run_race(first, 18, 0, 6)
  second.click("Skip to the finish")
  expect [first, second].all(tab => tab.texts(css(".tally")) == ["2 of 24 rosettes"])
}
