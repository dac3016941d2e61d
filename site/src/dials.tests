// Turning the dials, and which dials each event keeps.
import random
import test_tabs { BrowserTab, css, open_tab, wait }
import ./invitation { course_a, course_b }
import ./player { billing, grip_note, has_ghost, readings, run_race, set_dials }

with test_tabs

test "the dials turn in whole steps, and stop at their ends" {
  tab = open_tab("/")
  expect readings(tab) == "20 clicks, straight, 6"
  for _ in 0..5 { tab.click("Wind more") }
  tab.click("Steer left")
  tab.click("Loosen grip")
  expect readings(tab) == "24 clicks, 1° left, 5"
  tab.type("Spring", "1")
  tab.click("Wind less")
  tab.type("Heading", "7")
  expect readings(tab) == "1 click, 7° right, 5"
}

test "the grip's note follows the dials" {
  tab = open_tab("/")
  tab.click("Event 2: Hold Tight")
  tab.type("Spring", "18")
  expect grip_note(tab) == "A jolt of 8.2 throws him."
  tab.type("Grip", "9")
  expect grip_note(tab) == "He holds 8.2, and 14.9 throws him."
}

test "each event remembers its own dials" {
  tab = open_tab("/")
  set_dials(tab, 17, 3, 9)
  tab.click("Event 2: Hold Tight")
  expect readings(tab) == "20 clicks, straight, 6"
  tab.click("Event 1: The First Bump")
  tab.reload()
  expect readings(tab) == "17 clicks, 3° left, 9"
}

test "each event remembers its dials even if nothing can be saved" {
  tab = open_tab("/")
  tab.set_storage_full(true)
  run_race(tab, 17, 3, 9)
  tab.click("Try again")
  tab.click("Event 2: Hold Tight")
  tab.type("Spring", "12")
  tab.click("Event 3: Making Hay")
  tab.click("Event 1: The First Bump")
  expect readings(tab) == "17 clicks, 3° left, 9"
}

test "opening another address in the tab loses no event's dials, and a new tab has its own" {
  set_time_limit(120s)
  tab = open_tab("/")
  tab.click("Event 3: Making Hay")
  run_race(tab, 17, 1, 6)
  tab.visit("/?event=5&clicks=18&heading=-1&grip=11")
  expect readings(tab) == "18 clicks, 1° right, 11"
  tab.visit("/?event=3")
  expect readings(tab) == "17 clicks, 1° left, 6"
  tab.click("Event 5: Twice Thrown")
  expect readings(tab) == "18 clicks, 1° right, 11"

  tab.click("Event 1: The First Bump")
  tab.type("Spring", "17")
  tab.click("Event 2: Hold Tight")
  tab.visit("/")
  expect readings(tab) == "17 clicks, straight, 6"
  expect readings(open_tab("/")) == "20 clicks, straight, 6"
}

test "a guest event doesn't get the dials of the one before" {
  set_time_limit(120s)
  tab = open_tab("/?{course_a}")
  tab.type("Spring", "18")
  tab.click("Event 2: Hold Tight")
  tab.visit("/?{course_b}")
  expect readings(tab) == "20 clicks, straight, 6"
  tab.type("Spring", "21")
  tab.visit("/")
  tab.click("Guest")
  expect billing(tab) == "B" and readings(tab) == "21 clicks, straight, 6"
}

// Where a player can be: its button on the race card, its address without dials, and its title.
table Stop | button: Str               | query: Str       | billing: Str {
  first    | "Event 1: The First Bump" | ""               | "1. The First Bump"
  third    | "Event 3: Making Hay"     | "event=3"        | "3. Making Hay"
  workshop | "Workshop"                | "event=workshop" | "Workshop"
  guest_a  | "Guest"                   | course_a         | "A"
  guest_b  | "Guest"                   | course_b         | "B"
}

type Move = turn | choose | open | open_with_dials | open_refused | reload

// The model keeps one number for each stop, and sets all three dials by it.
test "wherever a tab goes, each event has the dials that were last set for it" {
  set_time_limit(240s)
  var rng = random.new(each(0..4))
  var settings = Map<Stop, Int>(), here = Stop.first, last_guest: Stop? = none
  tab = open_tab("/")
  for _ in 0..50 {
    (move, stop) = (Move.all[rng.below(Move.all.size)], Stop.all[rng.below(Stop.all.size)])
    (setting, is_guest) = (1 + rng.below(15), stop.button == "Guest")
    match move {
      :turn => {
        set_dials(tab, setting, setting, setting)
        settings[here] = setting
      }
      :choose => {
        here = if is_guest { last_guest else continue } else { stop }
        tab.click(here.button)
      }
      :open => {
        tab.visit("/?{stop.query}")
        here = stop
        if is_guest { _ = settings.swap_remove(stop) }
      }
      :open_with_dials => {
        tab.visit("/?clicks={setting}&heading={setting}&grip={setting}&{stop.query}")
        here = stop
        settings[stop] = setting
      }
      :open_refused => {
        tab.visit("/?event=3&clicks=9&heading=2&grip=2&title=x")
        here = :first
      }
      :reload => {
        wait(1s)
        tab.reload()
      }
    }

    if here.button == "Guest" { last_guest = here }
    wanted = match settings.get(here) {
      some(n) => "{n.with_noun("click", "clicks")}, {n}° left, {n}"
      none => "20 clicks, straight, 6"
    }

    expect (move, billing(tab), readings(tab)) == (move, here.billing, wanted)
  }
}

// A test's tab has no cache for Back, so this plays a later page that sets an event's dials, and
// has the open page read its storage again, as it does on coming out of that cache.
fn keep_elsewhere(tab: BrowserTab, number: Int, clicks: Int) {
  plans = `{"plans":[[N,{"clicks":C,"heading":0,"grip":6}]]}`
  tab.store(:session, "ostrich-plans", plans.replace("N", "{number}").replace("C", "{clicks}"))
  tab.fire_event(css("main"), "storage")
}

test "a page that Back brings out of the cache has the dials that its address would open at" {
  set_time_limit(120s)
  (query, number, wanted) =
    each(("event=3", 3, 12), ("event=3&clicks=17&heading=0&grip=6", 3, 17), (course_a, 10, 20))
  tab = open_tab("/?{query}")
  keep_elsewhere(tab, number, 12)
  expect readings(tab) == "{wanted} clicks, straight, 6"
}

test "a page that Back brings out of the cache offers the tab's last guest, with that guest's dials" {
  set_time_limit(120s)
  tab = open_tab("/?{course_a}")
  tab.click("Event 2: Hold Tight")
  tab.store(:session, "ostrich-guest", "\"{course_b}\"")
  keep_elsewhere(tab, 10, 21)
  tab.click("Guest")
  expect billing(tab) == "B" and readings(tab) == "21 clicks, straight, 6"
}

test "a page that Back brings out of the cache keeps its race and its results" {
  set_time_limit(120s)
  tab = open_tab("/?event=3")
  tab.set_frame_rate(4)
  set_dials(tab, 17, 6, 5)
  tab.click("Release!")
  keep_elsewhere(tab, 3, 12)
  tab.click("Skip to the finish")
  keep_elsewhere(tab, 3, 13)
  expect tab.is_visible("The race counts") and readings(tab) == "17 clicks, 6° left, 5"
}

test "a page that Back brings out of the cache loses its ghost just if its dials go back" {
  set_time_limit(120s)
  (keys, rest, clicks, keeps_ghost) =
    each(("a", 0s, 20, false), ("a", 1s, 19, true), ("ad", 0s, 20, true))
  tab = open_tab("/")
  tab.set_reduced_motion(true)
  run_race(tab, 20, 0, 6)
  tab.click("Try again")
  wait(1s)
  for key in keys.chars { tab.press("{key}") }
  wait(rest)
  keep_elsewhere(tab, 1, 12)
  expect readings(tab) == "{clicks} clicks, straight, 6" and has_ghost(tab) == keeps_ghost
}

test "dials that an earlier version kept for the Workshop and the guest are still theirs" {
  tab = open_tab("/")
  tab.store(:session, "ostrich-guest", "\"{course_a}\"")
  for (number, place, clicks) in [(9, "Workshop", 11), (10, "Guest", 12)] {
    keep_elsewhere(tab, number, clicks)
    tab.click(place)
    expect readings(tab) == "{clicks} clicks, straight, 6"
  }
}
