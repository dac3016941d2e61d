import test_tabs { BrowserTab, becomes_true, css, open_tab }
import ./invitation { ducks_query, ducks_title }
import ./player { billing, final_finding, finding, inspect, readings, run_race, tab_to, won }

with test_tabs

fn refusals(tab: BrowserTab) -> List<Text> { tab.texts(css(".unsent")) }

fn copied_query(tab: BrowserTab) -> Text? { (try tab.copied()).cut('?').1 }

fn key_in(tab: BrowserTab, figures: [(Str, Int)]) {
  for (figure, setting) in figures {
    tab_to(tab, figure)
    player.set_figure(tab, figure, setting)
  }
}

test "a course can be laid out, inspected and sent by keyboard alone" {
  set_time_limit(240s)
  tab = open_tab("/")
  for key in ["tab", "end"] { tab.press(key) }
  tab_to(tab, "Restart from…")
  for key in ["enter", "enter"] { tab.press(key) }
  tab_to(tab, "Add bump")
  tab.press("enter")
  key_in(tab, [("Place", 1150), ("Size", 5)])
  tab_to(tab, "Add fence", key: "shift+tab")
  tab.press("enter")
  key_in(tab, [("Place", 980), ("Height", 150)])
  for (place, radius) in [(700, 120), (450, 100)] {
    tab_to(tab, "Add puddle", key: "shift+tab")
    tab.press("enter")
    key_in(tab, [("Place", place), ("Across", 40), ("Radius", radius)])
  }

  tab_to(tab, "Chosen piece", key: "shift+tab")
  tab.press("down")
  key_in(tab, [("Place", 850), ("Across", 30), ("Height", 250)])
  tab_to(tab, "Call the stewards")
  tab.press("enter")

  // The title isn't a piece, so they carry on.
  tab_to(tab, "Title")
  tab.type("Title", ducks_title)
  expect becomes_true(
    10s,
    () => finding(tab) == "Plans that win: Reunion 500, Bullseye 79, Brass ring 102.",
  )
  tab_to(tab, "Send this course")
  tab.press("enter")
  expect tab.is_visible("Copied") and tab.copied() == "https://page.test/?{ducks_query}"
}

test "a course is sent only while it has a finding, and Copy link adds the dials" {
  set_time_limit(240s)
  tab = open_tab("/?event=workshop")
  tab.click("Call the stewards")
  tab.click("Send this course")
  expect refusals(tab) == ["The stewards haven't finished their inspection."]
    and tab.copied() is none
  expect becomes_true(10s, () => refusals(tab).is_empty())
  run_race(tab, 12, 3, 4)
  tab.click("Copy link")

  friend = open_tab("/?{copied_query(tab) else ""}", browser: "friend")
  expect billing(friend) == "A friend's course" and readings(friend) == "12 clicks, 3° left, 4"

  // The friend can pass it on.
  run_race(friend, 12, 3, 4)
  friend.click("Copy link")
  expect friend.is_visible("Copied") and copied_query(friend) == copied_query(tab)

  tab.set_clipboard("unchanged")
  tab.click("Increase place")
  tab.click("Send this course")
  expect refusals(tab) == ["It needs an inspection first. Call the stewards."]
  expect tab.copied() == "unchanged"
}

test "a course that can't be won gets no link from either button, or from the address" {
  set_time_limit(240s)
  tab = open_tab("/?event=workshop")
  tab.type("Chosen piece", "Haystack at 730")
  tab.click("Remove")
  expect inspect(tab) == "This course can't be won. Reunion 0, Bullseye 0, Brass ring 0."
  run_race(tab, 18, 0, 6)
  for button in ["Send this course", "Copy link"] { tab.click(button) }
  expect refusals(tab) == List.filled(2, "This course can't be won, so it can't be sent.")
  expect tab.copied() is none and tab.address() == "/?event=workshop&clicks=18&heading=0&grip=6"
}

test "a course that was inspected and then flipped can be sent, with no second call" {
  set_time_limit(240s)
  tab = open_tab("/?event=workshop")
  _ = inspect(tab)
  tab.type("Chosen piece", "Ring at 800")
  tab.click("Flip")
  expect tab.texts(css("#gloss-across")) == ["15 left"]
  expect final_finding(tab) == "Plans that win: Reunion 395, Bullseye 79, Brass ring 39."
  expect player.tip(tab) == "“Head 4° left. Wind 17 clicks. Grip 9.”"
  tab.click("Send this course")

  friend = open_tab("/?{copied_query(tab) else ""}", browser: "friend")
  expect player.tip(friend) == "“Head 4° left. Wind 17 clicks. Grip 9.”"
  expect not friend.is_visible("Flip")
  run_race(friend, 17, 4, 9)
  expect won(friend) == ["Reunion", "Bullseye", "Brass ring"]
}

test "a course that can't be won is found so again after a flip, and isn't sent" {
  set_time_limit(240s)
  tab = open_tab("/?event=workshop")
  tab.type("Chosen piece", "Haystack at 730")
  tab.click("Remove")
  _ = inspect(tab)
  tab.click("Flip")
  expect final_finding(tab) == "This course can't be won. Reunion 0, Bullseye 0, Brass ring 0."
  tab.click("Send this course")
  expect refusals(tab) == ["This course can't be won, so it can't be sent."]
    and tab.copied() is none
}

test "a title stops at 40 characters, is one change to undo, and is saved" {
  tab = open_tab("/?event=workshop")
  tab.type("Title", "ë".repeat(45))
  expect tab.value("Title") == "ë".repeat(40)
  tab.click("Undo")
  expect tab.value("Title") == "" and tab.is_disabled("Undo")

  // Its letters aren't taken for the game's keys.
  tab.type("Title", "rewards?")
  expect readings(tab) == "20 clicks, straight, 6" and tab.is_visible("Release!")
  tab.reload()
  expect tab.value("Title") == "rewards?"
}
