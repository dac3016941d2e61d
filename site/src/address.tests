import random
import test_tabs { BrowserTab, css, open_tab, wait }
import ./invitation { ducks_query, ducks_title }
import ./player { billing, readings, run_race }

with test_tabs

test "a copied link sets up the same race for a friend" {
  set_time_limit(120s)
  tab = open_tab("/")
  tab.click("Event 4: Market Day")
  run_race(tab, 17, -3, 12)
  tab.click("Copy link")
  expect tab.is_visible("Copied")
  (_, query) = (tab.copied() else "").cut('?')
  expect query == some("event=4&clicks=17&heading=-3&grip=12")

  friend = open_tab("/?{query else ""}", browser: "friend")
  expect billing(friend) == "4. Market Day"
  expect readings(friend) == "17 clicks, 3° right, 12"
}

test "an address that's out of range, or has half a click, is ignored" {
  set_time_limit(120s)
  query = each(
    "event=9&clicks=25&heading=0&grip=6",
    "event=0&clicks=12.5&heading=0&grip=6",
    "event=x&clicks=12&heading=-16",
  )
  tab = open_tab("/?{query}")
  expect billing(tab) == "1. The First Bump"
  expect readings(tab) == "20 clicks, straight, 6"
}

test "each event remembers its own dials" {
  tab = open_tab("/")
  player.set_dials(tab, 17, 3, 9)
  tab.click("Event 2: Hold Tight")
  expect readings(tab) == "20 clicks, straight, 6"
  tab.click("Event 1: The First Bump")
  tab.reload()
  expect readings(tab) == "17 clicks, 3° left, 9"
}

test "a reload keeps dials that were turned since the last race" {
  tab = open_tab("/")
  run_race(tab, 20, 0, 6)
  player.set_dials(tab, 17, 3, 9)
  wait(1s)
  tab.reload()
  expect readings(tab) == "17 clicks, 3° left, 9"
}

// Each way of turning a dial is tried in an event of its own.
table Way | event: Int | query: Str                    | dials: Str {
  button  | 1          | "clicks=19&heading=0&grip=6"  | "19 clicks, straight, 6"
  slider  | 2          | "clicks=20&heading=0&grip=9"  | "20 clicks, straight, 9"
  key     | 3          | "clicks=20&heading=-1&grip=6" | "20 clicks, 1° right, 6"
  track   | 4          | "clicks=20&heading=15&grip=6" | "20 clicks, 15° left, 6"
}

test "however a dial is turned, the address follows, and a reload changes no event's dials" {
  set_time_limit(120s)
  tab = open_tab("/")
  for way in Way.all {
    tab.click(css(".race-card button:nth-of-type({way.event})"))
    match way {
      :button => tab.click("Wind less")
      :slider => tab.type("Grip", "9")
      :key => tab.press("s")
      :track => {
        tab.point_at(css("#stage"), 100.0, 100.0)
        tab.click(css("#stage"))
      }
    }

    wait(1s)
    expect tab.address() == "/?event={way.event}&{way.query}"
  }

  tab.reload()
  for way in Way.all {
    tab.click(css(".race-card button:nth-of-type({way.event})"))
    expect readings(tab) == way.dials
  }
}

test "each event remembers its dials even if nothing can be saved" {
  tab = open_tab("/")
  tab.set_storage_full(true)
  run_race(tab, 17, 3, 9)
  tab.click("Try again")
  tab.click("Event 2: Hold Tight")
  tab.type("Spring", "12")
  tab.click("Event 3: Making Hay")
  tab.click("Event 1: The First Bump")
  expect readings(tab) == "17 clicks, 3° left, 9"
}

test "a course's link opens as a guest event, which outlasts a reload and wins nothing to keep" {
  set_time_limit(120s)
  tab = open_tab("/?{ducks_query}")
  expect billing(tab) == ducks_title
  expect readings(tab) == "20 clicks, straight, 6"
  expect player.tip(tab) == "“Head 6° left. Wind 17 clicks. Grip 10.”"
  run_race(tab, 17, 6, 10)
  expect player.report(tab) == [
    "He landed 1 mm ahead of the saddle's center, with 448 mm to go.",
    "They crossed the line in 4.49 s.",
  ]
  expect tab.count(css(".report .won")) == 3 and tab.stored_keys(:local).is_empty()

  tab.reload()
  expect billing(tab) == ducks_title and readings(tab) == "17 clicks, 6° left, 10"
  tab.click("Workshop")
  tab.reload()
  tab.click("Guest")
  expect billing(tab) == ducks_title and readings(tab) == "17 clicks, 6° left, 10"

  // The link itself still opens at the first plan.
  tab.visit("/?{ducks_query}")
  expect readings(tab) == "20 clicks, straight, 6"
}

test "a guest event leaves the Workshop alone until it's copied there, which can be undone" {
  set_time_limit(120s)
  tab = open_tab("/?event=workshop")
  player.restart_from(tab, "A bare track")
  tab.visit("/?{ducks_query}")
  tab.click("Workshop")
  expect player.pieces(tab) == ["Ring at 800"]
  tab.click("Guest")
  tab.click("Copy to my workshop")
  expect player.pieces(tab)
    == ["Bump at 1150", "Fence at 980", "Puddle at 700", "Puddle at 450", "Ring at 850"]
  tab.click("Undo")
  expect player.pieces(tab) == ["Ring at 800"]
}

test "a link that's refused opens event 1 with a notice, and changes nothing that's saved" {
  set_time_limit(120s)
  tab = open_tab("/")
  run_race(tab, 18, 0, 6)
  tab.click("Workshop")
  tab.click("Add puddle")
  keys = ["ostrich-workshop", "ostrich-rosettes"]
  saved = keys.filter_map(key => tab.stored(:local, key))
  for query in [
    ducks_query.replace("0.40.120_puddle.450.40.100_ring.850.30.250", ""),
    ducks_query.replace("_ring", "_puddle.100.150.40_puddle.100.150.40_ring"),
    ducks_query.replace("980.150", "980.205"),
    ducks_query.replace("%C3%AB", "%C"),
    "event=3&clicks=9&heading=2&grip=2&title=x&tip=18.0.6&course=bump.1100.4.150.-150_fence.920.110_ring.800.-15.190",
  ] {
    tab.visit("/?{query}")
    expect billing(tab) == "1. The First Bump" and readings(tab) == "18 clicks, straight, 6"
    expect tab.has_text(css(".toast"), "That link can't be opened.") and not tab.is_visible("Guest")
    expect saved.size == 2 and keys.filter_map(key => tab.stored(:local, key)) == saved
  }

  tab.visit("/?event=3&clicks=16&heading=-8&grip=13")
  expect billing(tab) == "3. Making Hay" and readings(tab) == "16 clicks, 8° right, 13"
  expect tab.count(css(".toast")) == 0
}

test "opening another address in the tab loses no event's dials, and a new tab has its own" {
  set_time_limit(120s)
  tab = open_tab("/")
  tab.click("Event 3: Making Hay")
  run_race(tab, 17, 1, 6)
  tab.visit("/?event=5&clicks=18&heading=-1&grip=11")
  expect readings(tab) == "18 clicks, 1° right, 11"
  tab.visit("/?event=3")
  expect readings(tab) == "17 clicks, 1° left, 6"
  tab.click("Event 5: Twice Thrown")
  expect readings(tab) == "18 clicks, 1° right, 11"

  tab.click("Event 1: The First Bump")
  tab.type("Spring", "17")
  tab.click("Event 2: Hold Tight")
  tab.visit("/")
  expect readings(tab) == "17 clicks, straight, 6"
  expect readings(open_tab("/")) == "20 clicks, straight, 6"
}

const course_a = "title=A&tip=17.6.10&course=bump.1150.5.150.-150_fence.980.150_puddle.700.40.120_puddle.450.40.100_ring.850.30.250"
const course_b = "title=B&tip=17.6.10&course=bump.1150.5.150.-150_fence.980.145_puddle.700.40.120_puddle.450.40.100_ring.850.30.250"

test "a guest event doesn't get the dials of the one before" {
  set_time_limit(120s)
  tab = open_tab("/?{course_a}")
  tab.type("Spring", "18")
  tab.click("Event 2: Hold Tight")
  tab.visit("/?{course_b}")
  expect readings(tab) == "20 clicks, straight, 6"
  tab.type("Spring", "21")
  tab.visit("/")
  tab.click("Guest")
  expect billing(tab) == "B" and readings(tab) == "21 clicks, straight, 6"
}

// Where a player can be: its button on the race card, its address without dials, and its title.
table Stop | button: Str               | query: Str       | billing: Str {
  first    | "Event 1: The First Bump" | ""               | "1. The First Bump"
  third    | "Event 3: Making Hay"     | "event=3"        | "3. Making Hay"
  workshop | "Workshop"                | "event=workshop" | "Workshop"
  guest_a  | "Guest"                   | course_a         | "A"
  guest_b  | "Guest"                   | course_b         | "B"
}

type Move = turn | choose | open | open_with_dials | open_refused | reload

// The model keeps one number for each stop, and sets all three dials by it.
test "wherever a tab goes, each event has the dials that were last set for it" {
  set_time_limit(240s)
  var rng = random.new(each(0..4))
  var settings = Map<Stop, Int>(), here = Stop.first, last_guest: Stop? = none
  tab = open_tab("/")
  for _ in 0..50 {
    (move, stop) = (Move.all[rng.below(Move.all.size)], Stop.all[rng.below(Stop.all.size)])
    (setting, is_guest) = (1 + rng.below(15), stop.button == "Guest")
    match move {
      :turn => {
        player.set_dials(tab, setting, setting, setting)
        settings[here] = setting
      }
      :choose => {
        here = if is_guest { last_guest else continue } else { stop }
        tab.click(here.button)
      }
      :open => {
        tab.visit("/?{stop.query}")
        here = stop
        if is_guest { _ = settings.swap_remove(stop) }
      }
      :open_with_dials => {
        tab.visit("/?clicks={setting}&heading={setting}&grip={setting}&{stop.query}")
        here = stop
        settings[stop] = setting
      }
      :open_refused => {
        tab.visit("/?event=3&clicks=9&heading=2&grip=2&title=x")
        here = :first
      }
      :reload => {
        wait(1s)
        tab.reload()
      }
    }

    if here.button == "Guest" { last_guest = here }
    wanted = match settings.get(here) {
      some(n) => "{n.with_noun("click", "clicks")}, {n}° left, {n}"
      none => "20 clicks, straight, 6"
    }

    expect (move, billing(tab), readings(tab)) == (move, here.billing, wanted)
  }
}

// A test's tab has no cache for Back, so this plays a later page that sets an event's dials, and
// has the open page read its storage again, as it does on coming out of that cache.
fn keep_elsewhere(tab: BrowserTab, number: Int, clicks: Int) {
  plans = `{"plans":[[N,{"clicks":C,"heading":0,"grip":6}]]}`
  tab.store(:session, "ostrich-plans", plans.replace("N", "{number}").replace("C", "{clicks}"))
  tab.fire_event(css("main"), "storage")
}

test "a page that Back brings out of the cache has the dials that its address would open at" {
  set_time_limit(120s)
  (query, number, wanted) =
    each(("event=3", 3, 12), ("event=3&clicks=17&heading=0&grip=6", 3, 17), (course_a, 10, 20))
  tab = open_tab("/?{query}")
  keep_elsewhere(tab, number, 12)
  expect readings(tab) == "{wanted} clicks, straight, 6"
}

test "such a page offers the tab's last guest, and doesn't give its dials to an earlier one" {
  set_time_limit(120s)
  tab = open_tab("/?{course_a}")
  tab.click("Event 2: Hold Tight")
  tab.store(:session, "ostrich-guest", "\"{course_b}\"")
  keep_elsewhere(tab, 10, 21)
  tab.click("Guest")
  expect billing(tab) == "B" and readings(tab) == "21 clicks, straight, 6"
}

test "a guest event stays on the card with its dials even if nothing can be saved" {
  set_time_limit(120s)
  tab = test_tabs.open_blank_tab()
  tab.set_storage_full(true)
  tab.visit("/?{course_a}")
  tab.type("Spring", "18")
  tab.click("Event 2: Hold Tight")
  tab.click("Guest")
  expect billing(tab) == "A" and readings(tab) == "18 clicks, straight, 6"
}
