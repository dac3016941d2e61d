import test_tabs { css, open_tab, wait }
import ./player { run_race }

with test_tabs

test "a copied link sets up the same race for a friend" {
  set_time_limit(120s)
  tab = open_tab("/")
  tab.click("Event 4: Market Day")
  run_race(tab, 17, -3, 12)
  tab.click("Copy link")
  expect tab.is_visible("Copied")
  (_, query) = (tab.copied() else "").cut('?')
  expect query == some("event=4&clicks=17&heading=-3&grip=12")

  friend = open_tab("/?{query else ""}", browser: "friend")
  expect friend.texts(css("h2")) == ["4. Market Day"]
  expect friend.texts(css(".reading b")) == ["17 clicks", "3° right", "12"]
}

test "an address that's out of range, or has half a click, is ignored" {
  set_time_limit(120s)
  query = each(
    "event=9&clicks=25&heading=0&grip=6",
    "event=0&clicks=12.5&heading=0&grip=6",
    "event=x&clicks=12&heading=-16",
  )
  tab = open_tab("/?{query}")
  expect tab.texts(css("h2")) == ["1. The First Bump"]
  expect tab.texts(css(".reading b")) == ["20 clicks", "straight", "6"]
}

test "each event remembers its own dials" {
  tab = open_tab("/")
  player.set_dials(tab, 17, 3, 9)
  tab.click("Event 2: Hold Tight")
  expect tab.texts(css(".reading b")) == ["20 clicks", "straight", "6"]
  tab.click("Event 1: The First Bump")
  tab.reload()
  expect tab.texts(css(".reading b")) == ["17 clicks", "3° left", "9"]
}

test "a reload keeps dials that were turned since the last race" {
  tab = open_tab("/")
  run_race(tab, 20, 0, 6)
  player.set_dials(tab, 17, 3, 9)
  wait(1s)
  tab.reload()
  expect tab.texts(css(".reading b")) == ["17 clicks", "3° left", "9"]
}
