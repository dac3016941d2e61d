// What becomes of a press on the picture when the window changes under it.
import test_tabs { BrowserTab, css }
import ./player { Hand, at_bump, at_haystack, chosen, open_phone, pieces }

with test_tabs

fn heading(tab: BrowserTab) -> Text { tab.texts(css(".heading b")).join("") }

test "turning the phone with a finger on the chosen piece changes nothing, and the picture works on" {
  set_time_limit(240s)
  tab = open_phone("/?event=workshop")
  counts = "Plans that win: Reunion 395, Bullseye 79, Brass ring 39."
  expect player.inspect(tab) == counts
  Hand.finger.press(tab, at_bump)
  tab.resize(844, 390)
  Hand.finger.lift(tab)
  expect chosen(tab) == "Bump at 1100" and player.finding(tab) == counts
  Hand.finger.tap(tab, at_haystack)
  expect chosen(tab) == "Haystack at 730"
  tab.tap("Event 2: Hold Tight")
  Hand.finger.tap(tab, 570.0, left: 100.0)
  expect heading(tab) == "10° left"
}

test "turning it calls off a drag, and a change of height alone doesn't" {
  set_time_limit(120s)
  tab = open_phone("/?event=workshop")
  Hand.finger.press(tab, at_haystack)
  Hand.finger.slide(tab, 700.0)
  expect pieces(tab)[2] == "Haystack at 600"
  tab.resize(844, 390)
  Hand.finger.slide(tab, 900.0)
  Hand.finger.lift(tab)
  expect pieces(tab)[2] == "Haystack at 730" and tab.is_disabled("Undo")

  tab.resize(390, 844)
  Hand.finger.press(tab, at_haystack)
  Hand.finger.slide(tab, 700.0)
  tab.resize(390, 500)
  Hand.finger.lift(tab)
  expect pieces(tab)[2] == "Haystack at 600"
}
