import test_tabs { css, open_tab }
import ./player { billing, grip_note, pieces, readings, report, restart_from, run_race, won }

with test_tabs

test "a new Workshop races as event 1 does, and shows its rosettes without keeping them" {
  tab = open_tab("/")
  tab.click("Workshop")
  expect billing(tab) == "Workshop"
  run_race(tab, 17, -4, 9)
  expect report(tab)[0] == "He landed 1 mm behind the saddle's center, with 535 mm to go."
  expect won(tab) == ["Reunion", "Bullseye", "Brass ring"]
  expect tab.texts(css(".tally")) == ["0 of 24 rosettes"] and not tab.is_visible("Next event")
  expect tab.stored(:local, "ostrich-rosettes") is none

  // It has dials of its own.
  tab.click("Event 1: The First Bump")
  expect readings(tab) == "20 clicks, straight, 6"
}

test "a restart clears the results, and outlasts the tab" {
  tab = open_tab("/?event=workshop")
  run_race(tab, 20, 0, 6)
  expect tab.is_visible("Photo finish")
  restart_from(tab, "A bare track")
  expect not tab.is_visible("Photo finish") and grip_note(tab) == "He meets no bump."
  tab.close()

  later = open_tab("/")
  expect grip_note(later) == "A jolt of 17.5 throws him."
  later.click("Workshop")
  expect grip_note(later) == "He meets no bump."
}

test "Undo takes back one restart at a time, but not during a race" {
  tab = open_tab("/?event=workshop&clicks=22&heading=-12&grip=16")
  first = grip_note(tab)
  restart_from(tab, "8. The Grand Ostrich National")
  restart_from(tab, "A bare track")
  tab.click("Release!")
  expect tab.is_disabled("Undo") and tab.is_disabled("Restart from…")
  tab.click("Skip to the finish")
  tab.click("Undo")
  expect grip_note(tab) == "He holds 14.0, and 18.6 throws him."
  tab.click("Undo")
  expect grip_note(tab) == first and tab.is_disabled("Undo")
}

test "Ctrl+Z undoes only while the Workshop is on show" {
  tab = open_tab("/?event=workshop")
  tab.click("Remove")
  tab.click("Event 1: The First Bump")
  tab.press("ctrl+z")
  tab.click("Workshop")
  expect pieces(tab) == ["Fence at 920", "Haystack at 730", "Ring at 800"]
  tab.press("ctrl+z")
  expect pieces(tab) == ["Bump at 1100", "Fence at 920", "Haystack at 730", "Ring at 800"]
}

test "two tabs share the course, and neither can undo the other's work" {
  (first, second) = (open_tab("/?event=workshop"), open_tab("/?event=workshop"))
  restart_from(first, "2. Hold Tight")
  first.click("Release!")
  restart_from(second, "A bare track")
  expect grip_note(first) == "He meets no bump."
  expect first.is_visible("Release!") and first.is_disabled("Undo")
}

test "a change in another tab leaves a race in an event alone" {
  (first, second) = (open_tab("/?event=1&clicks=18&heading=0&grip=6"), open_tab("/?event=workshop"))
  first.click("Release!")
  restart_from(second, "A bare track")
  first.click("Skip to the finish")
  expect report(first)[0] == "He landed 8 mm ahead of the saddle's center, with 417 mm to go."
}
