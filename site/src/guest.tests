// A friend's course, from its link to its place on the race card.
import test_tabs { BrowserTab, css, open_tab }
import ./invitation { blue_query, course_a, course_b, ducks_query, ducks_title }
import ./player { billing, pieces, readings, report, run_race, won }

with test_tabs

test "a course's link opens as a guest event, which outlasts a reload and wins nothing to keep" {
  set_time_limit(120s)
  tab = open_tab("/?{ducks_query}")
  expect billing(tab) == ducks_title
  expect readings(tab) == "20 clicks, straight, 6"
  expect player.tip(tab) == "“Head 6° left. Wind 17 clicks. Grip 10.”"
  run_race(tab, 17, 6, 10)
  expect report(tab) == [
    "He landed 1 mm ahead of the saddle's center, with 448 mm to go.",
    "They crossed the line in 4.49 s.",
  ]
  expect tab.count(css(".report .won")) == 3 and tab.stored_keys(:local).is_empty()

  tab.reload()
  expect billing(tab) == ducks_title and readings(tab) == "17 clicks, 6° left, 10"
  tab.click("Workshop")
  tab.reload()
  tab.click("Guest")
  expect billing(tab) == ducks_title and readings(tab) == "17 clicks, 6° left, 10"

  // The link itself still opens at the first plan.
  tab.visit("/?{ducks_query}")
  expect readings(tab) == "20 clicks, straight, 6"
}

test "a guest event leaves the Workshop alone until it's copied there, which can be undone" {
  set_time_limit(120s)
  tab = open_tab("/?event=workshop")
  player.restart_from(tab, "A bare track")
  tab.visit("/?{ducks_query}")
  tab.click("Workshop")
  expect pieces(tab) == ["Ring at 800"]
  tab.click("Guest")
  tab.click("Copy to my workshop")
  expect pieces(tab)
    == ["Bump at 1150", "Fence at 980", "Puddle at 700", "Puddle at 450", "Ring at 850"]
  tab.click("Undo")
  expect pieces(tab) == ["Ring at 800"]
}

test "a link that's refused opens event 1 with a notice, and changes nothing that's saved" {
  set_time_limit(120s)
  tab = open_tab("/")
  run_race(tab, 18, 0, 6)
  tab.click("Workshop")
  tab.click("Add puddle")
  keys = ["ostrich-workshop", "ostrich-rosettes"]
  saved = keys.filter_map(key => tab.stored(:local, key))
  for query in [
    ducks_query.replace("0.40.120_puddle.450.40.100_ring.850.30.250", ""),
    ducks_query.replace("_ring", "_puddle.100.150.40_puddle.100.150.40_ring"),
    ducks_query.replace("980.150", "980.205"),
    ducks_query.replace("%C3%AB", "%C"),
    "event=3&clicks=9&heading=2&grip=2&title=x&tip=18.0.6&course=bump.1100.4.150.-150_fence.920.110_ring.800.-15.190",
  ] {
    tab.visit("/?{query}")
    expect billing(tab) == "1. The First Bump" and readings(tab) == "18 clicks, straight, 6"
    expect tab.has_text(css(".toast"), "That link can't be opened.") and not tab.is_visible("Guest")
    expect saved.size == 2 and keys.filter_map(key => tab.stored(:local, key)) == saved
  }

  tab.visit("/?event=3&clicks=16&heading=-8&grip=13")
  expect billing(tab) == "3. Making Hay" and readings(tab) == "16 clicks, 8° right, 13"
  expect tab.count(css(".toast")) == 0
}

test "a guest event stays on the card with its dials even if nothing can be saved" {
  set_time_limit(120s)
  tab = test_tabs.open_blank_tab()
  tab.set_storage_full(true)
  tab.visit("/?{course_a}")
  tab.type("Spring", "18")
  tab.click("Event 2: Hold Tight")
  tab.click("Guest")
  expect billing(tab) == "A" and readings(tab) == "18 clicks, straight, 6"
}

fn expect_blue_race(tab: BrowserTab) {
  run_race(tab, 17, 12, 8)
  expect report(tab) == [
    "He landed 3 mm behind and left of the saddle's center, with 234 mm to go.",
    "They crossed the line in 3.83 s.",
  ]
  expect won(tab) == ["Reunion", "Bullseye", "Brass ring"]
}

fn expect_blue_workshop(tab: BrowserTab) {
  tab.type("Chosen piece", "Awning at 780")
  expect tab.value("Title") == "Blue" and tab.is_checked("Blue, which turns him")
  expect_blue_race(tab)
}

test "a link's blue awning turns him, and is still blue once it's been copied and saved" {
  set_time_limit(120s)
  tab = open_tab("/?{blue_query}")
  expect_blue_race(tab)
  tab.click("Copy to my workshop")
  tab.reload()
  expect_blue_workshop(tab)
}

// Courses that have been saved have to go on working, so this one is written out.
const saved_blue = `{"title":"Blue","layout":{"pieces":[`
  + `{"kind":"bump","place":1120,"across":25,"size":4,"radius":0,"length":0,"width":125,"height":0,"is_blue":false},`
  + `{"kind":"fence","place":990,"across":0,"size":0,"radius":0,"length":0,"width":0,"height":140,"is_blue":false},`
  + `{"kind":"fence","place":370,"across":0,"size":0,"radius":0,"length":0,"width":0,"height":105,"is_blue":false},`
  + `{"kind":"haystack","place":490,"across":75,"size":0,"radius":75,"length":0,"width":0,"height":95,"is_blue":false},`
  + `{"kind":"awning","place":780,"across":85,"size":0,"radius":0,"length":190,"width":100,"height":155,"is_blue":true},`
  + `{"kind":"ring","place":845,"across":105,"size":0,"radius":0,"length":0,"width":0,"height":190,"is_blue":false}]}}`

test "a copy of a guest's course that was saved by an earlier version opens the same" {
  set_time_limit(120s)
  tab = test_tabs.open_blank_tab()
  tab.store(:local, "ostrich-workshop", saved_blue)
  tab.visit("/?event=workshop")
  expect_blue_workshop(tab)
}

test "a link whose tip needs a blue awning is refused if the awning is plain" {
  tab = open_tab("/?{blue_query.replace("blue-awning", "awning")}")
  expect billing(tab) == "1. The First Bump"
  expect tab.has_text(css(".toast"), "That link can't be opened.")
}

test "a guest event that's on show stays so, whatever becomes of the guest that the tab has kept" {
  set_time_limit(120s)
  tab = open_tab("/?{course_a}")
  run_race(tab, 17, 6, 10)
  for kept in [some("\"{course_b}\""), some("\"title=x\""), some("damaged"), none] {
    tab.store(:session, "ostrich-guest", kept)
    tab.fire_event(css("main"), "storage")
    expect billing(tab) == "A" and tab.is_visible("The race counts")
  }

  tab.visit("/")
  tab.click("Guest")
  expect billing(tab) == "A" and readings(tab) == "17 clicks, 6° left, 10"
}

test "a guest that can't be saved isn't mistaken for the one before" {
  set_time_limit(120s)
  tab = open_tab("/?{course_a}")
  tab.type("Spring", "12")
  tab.set_storage_full(true)
  tab.visit("/?{course_b}")
  expect billing(tab) == "B" and readings(tab) == "20 clicks, straight, 6"
  tab.type("Spring", "18")
  tab.fire_event(css("main"), "storage")
  expect billing(tab) == "B" and readings(tab) == "18 clicks, straight, 6"
}

test "dials that are saved once there's room again aren't given to the guest before" {
  set_time_limit(120s)
  tab = open_tab("/?{course_a}")
  tab.set_storage_full(true)
  tab.visit("/?{course_b}")
  tab.set_storage_full(false)
  tab.type("Spring", "18")
  tab.visit("/")
  tab.click("Guest")
  expect billing(tab) == "B" and readings(tab) == "18 clicks, straight, 6"
}
