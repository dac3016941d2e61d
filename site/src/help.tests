import test_tabs { css, open_tab, role }
import ./player { readings }

with test_tabs

test "the stable lad gives one dial at a time, and his tip counts" {
  tab = open_tab("/")
  tab.click("Event 3: Making Hay")
  tab.click("Ask the stable lad")
  expect tab.texts(css(".whisper")) == ["“Head 6° left.”"]
  for _ in 0..2 { tab.click("Ask him more") }
  expect tab.texts(css(".whisper")) == ["“Head 6° left. Wind 17 clicks. Grip 5.”"]

  tab.type("Spring", "17")
  tab.type("Grip", "5")
  for _ in 0..6 { tab.click("Steer left") }
  tab.click("Release!")
  tab.click("Skip to the finish")
  tab.click("Next event")
  expect tab.is_visible("Ask the stable lad") and not tab.has_text(css("footer"), "Head")
}

test "a whole race can be played by keys, which can't wind a running bird" {
  tab = open_tab("/")
  for key in ["a", "a", "a", "d", "w", "s", "s", "e", "e", "q", "r", "d"] { tab.press(key) }
  expect readings(tab) == "18 clicks, 1° right, 7"
  tab.press("r")
  expect tab.is_visible("The race counts")
}

test "the instructions open and close, and keys do nothing behind them" {
  tab = open_tab("/")
  tab.press("?")
  expect tab.is_visible(role(:dialog, "How to play"))
  tab.press("r")
  tab.click("To the races")
  expect not tab.is_visible(role(:dialog, "How to play")) and tab.is_visible("Release!")
}
