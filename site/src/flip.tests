import test_tabs { BrowserTab, css, open_tab, role }
import ./invitation { ducks_query }
import ./player {
  open_phone, pieces, readings, report, restart_from, run_race, set_dials, set_figure, tab_to, won,
}

with test_tabs

// Where the chosen piece is from side to side. A bump has two ends, and a fence has nothing.
fn sides(tab: BrowserTab) -> List<Text> {
  tab.texts(css("#gloss-right_end, #gloss-left_end, #gloss-across"))
}

fn sides_of(tab: BrowserTab, piece: Str) -> List<Text> {
  tab.type("Chosen piece", piece)
  sides(tab)
}

test "a flipped copy of event 8 is its mirror image, needs an inspection, and outlasts a reload" {
  set_time_limit(120s)
  tab = open_tab("/?event=workshop")
  restart_from(tab, "8. The Grand Ostrich National")
  listed = pieces(tab)
  tab.click("Flip")
  tab.click("Send this course")
  expect tab.texts(css(".unsent")) == ["It needs an inspection first. Call the stewards."]
  if each(false, true) { tab.reload() }

  expect pieces(tab) == listed
  expect sides_of(tab, "Bump at 1150") == ["150 left", "150 right"]
  expect sides_of(tab, "Bump at 1050") == ["150 left", "20 left"]
  expect sides_of(tab, "Haystack at 830") == ["80 left"]
  expect sides_of(tab, "Haystack at 460") == ["65 left"]
  expect sides_of(tab, "Awning at 740") == ["80 left to 185 left"]
  expect tab.is_checked("Blue, which turns him")
  expect sides_of(tab, "Ring at 810") == ["95 left"] and tab.value("Height") == "225"
}

test "a flip clears the results and turns the heading, so the same race is run the other way round" {
  set_time_limit(120s)
  tab = open_tab("/?event=workshop")
  restart_from(tab, "8. The Grand Ostrich National")
  run_race(tab, 19, -11, 1)
  expect report(tab)[0]
    == "He landed 15 mm ahead of and right of the saddle's center, with 52 mm to go."
  tab.click("Flip")
  expect not tab.is_visible("Photo finish") and readings(tab) == "19 clicks, 11° left, 1"

  tab.click("Release!")
  expect tab.is_disabled("Flip")
  tab.click("Skip to the finish")
  expect tab.is_enabled("Flip")
  expect report(tab)[0]
    == "He landed 15 mm ahead of and left of the saddle's center, with 52 mm to go."
  expect tab.has_text(css(".report"), "3.26 s")
  expect won(tab) == ["Reunion", "Brass ring"]
}

test "pieces at their limits flip by keyboard, and one Undo puts them back but not the heading" {
  set_time_limit(120s)
  tab = open_tab("/?event=workshop")
  restart_from(tab, "A bare track")
  tab.type("Title", "Edges")
  set_figure(tab, "Across", 150)
  tab.click("Add bump")
  set_figure(tab, "Left end", -130)
  tab.click("Add awning")
  set_figure(tab, "Width", 50)
  set_figure(tab, "Across", -200)
  set_dials(tab, 20, 15, 6)

  tab_to(tab, "Flip", key: "shift+tab")
  tab.press("enter")
  expect sides(tab) == ["150 left to 200 left"] and tab.is_focused("Flip")
  expect tab.value("Title") == "Edges" and readings(tab) == "20 clicks, 15° right, 6"
  expect sides_of(tab, "Bump at 1100") == ["150 left", "130 left"]
  expect sides_of(tab, "Ring at 800") == ["150 right"]

  tab.click("Undo")
  expect sides_of(tab, "Bump at 1100") == ["130 right", "150 right"]
  expect sides_of(tab, "Awning at 600") == ["200 right to 150 right"]
  expect sides_of(tab, "Ring at 800") == ["150 left"]
  expect tab.value("Title") == "Edges" and readings(tab) == "20 clicks, 15° right, 6"
}

test "on a phone, a flip that moves no piece turns only the heading, and isn't a step to undo" {
  set_time_limit(120s)
  tab = open_phone("/?event=workshop")
  for control in ["Restart from…", "A bare track"] { tab.tap(control) }
  for _ in 0..5 { tab.tap("Steer left") }
  tab.tap("Flip")
  expect readings(tab) == "20 clicks, 5° right, 6" and sides(tab) == ["the middle"]
  tab.tap("Undo")
  expect pieces(tab) == ["Bump at 1100", "Fence at 920", "Haystack at 730", "Ring at 800"]
  expect tab.is_disabled("Undo")
}

test "flipping twice gives back the saved course and the dials, at every heading" {
  set_time_limit(120s)
  tab = open_tab("/?event=workshop")
  restart_from(tab, "8. The Grand Ostrich National")
  course = tab.stored(:local, "ostrich-workshop")
  for heading in -15..=15 {
    set_dials(tab, 24, heading, 1)
    before = readings(tab)
    tab.click("Flip")
    expect tab.stored(:local, "ostrich-workshop") != course and tab.value("Heading") == "{heading}"
    tab.click("Flip")
    expect tab.stored(:local, "ostrich-workshop") == course and readings(tab) == before
  }
}

test "only the Workshop has Flip, which leaves the events and their dials alone" {
  tab = open_tab("/?{ducks_query}")
  expect tab.is_visible("Copy to my workshop") and not tab.is_visible("Flip")
  tab.click("Event 1: The First Bump")
  expect not tab.is_visible("Flip")
  set_dials(tab, 17, -4, 9)
  tab.click("Workshop")
  expect tab.is_visible("Flip")
  tab.click("Flip")
  tab.click("Event 1: The First Bump")
  for control in ["Release!", "Skip to the finish"] { tab.click(control) }
  expect won(tab) == ["Reunion", "Bullseye", "Brass ring"]
}

test "the instructions mention Flip" {
  tab = open_tab("/")
  tab.click("How to play")
  expect tab.has_text(role(:dialog, "How to play"), "Flip mirrors the course")
}
