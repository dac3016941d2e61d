import test_tabs { css, open_tab, wait }
import ./player { billing, readings, run_race }

with test_tabs

test "a copied link sets up the same race for a friend" {
  set_time_limit(120s)
  tab = open_tab("/")
  tab.click("Event 4: Market Day")
  run_race(tab, 17, -3, 12)
  tab.click("Copy link")
  expect tab.is_visible("Copied")
  (_, query) = (tab.copied() else "").cut('?')
  expect query == some("event=4&clicks=17&heading=-3&grip=12")

  friend = open_tab("/?{query else ""}", browser: "friend")
  expect billing(friend) == "4. Market Day"
  expect readings(friend) == "17 clicks, 3° right, 12"
}

test "an address that's out of range, or has half a click, is ignored" {
  set_time_limit(120s)
  query = each(
    "event=9&clicks=25&heading=0&grip=6",
    "event=0&clicks=12.5&heading=0&grip=6",
    "event=x&clicks=12&heading=-16",
  )
  tab = open_tab("/?{query}")
  expect billing(tab) == "1. The First Bump"
  expect readings(tab) == "20 clicks, straight, 6"
}

test "an address's bad dials leave its event's alone, and a bad event gives its dials to event 1" {
  set_time_limit(120s)
  tab = open_tab("/?event=3")
  tab.type("Spring", "17")
  for (query, event, wanted) in [
    ("event=3&clicks=25&heading=2&grip=9", "3. Making Hay", "17 clicks, straight, 6"),
    ("event=3&clicks=12", "3. Making Hay", "17 clicks, straight, 6"),
    ("event=9&clicks=12&heading=2&grip=9", "1. The First Bump", "12 clicks, 2° left, 9"),
  ] {
    tab.visit("/?{query}")
    expect (billing(tab), readings(tab)) == (event, wanted) and tab.count(css(".toast")) == 0
  }
}

test "a reload keeps dials that were turned since the last race" {
  tab = open_tab("/")
  run_race(tab, 20, 0, 6)
  player.set_dials(tab, 17, 3, 9)
  wait(1s)
  tab.reload()
  expect readings(tab) == "17 clicks, 3° left, 9"
}

// Each way of turning a dial is tried in an event of its own.
table Way | event: Int | query: Str                    | dials: Str {
  button  | 1          | "clicks=19&heading=0&grip=6"  | "19 clicks, straight, 6"
  slider  | 2          | "clicks=20&heading=0&grip=9"  | "20 clicks, straight, 9"
  key     | 3          | "clicks=20&heading=-1&grip=6" | "20 clicks, 1° right, 6"
  track   | 4          | "clicks=20&heading=15&grip=6" | "20 clicks, 15° left, 6"
}

test "however a dial is turned, the address follows, and a reload changes no event's dials" {
  set_time_limit(120s)
  tab = open_tab("/")
  for way in Way.all {
    tab.click(css(".race-card button:nth-of-type({way.event})"))
    match way {
      :button => tab.click("Wind less")
      :slider => tab.type("Grip", "9")
      :key => tab.press("s")
      :track => {
        tab.point_at(css("#stage"), 100.0, 100.0)
        tab.click(css("#stage"))
      }
    }

    wait(1s)
    expect tab.address() == "/?event={way.event}&{way.query}"
  }

  tab.reload()
  for way in Way.all {
    tab.click(css(".race-card button:nth-of-type({way.event})"))
    expect readings(tab) == way.dials
  }
}
