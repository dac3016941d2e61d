import test_tabs { css, open_tab }
import ./player { pieces, report, restart_from, run_race, set_figure }

with test_tabs

test "a new Workshop has event 1's pieces, and the chosen one shows its figures" {
  tab = open_tab("/?event=workshop")
  expect pieces(tab) == ["Bump at 1100", "Fence at 920", "Haystack at 730", "Ring at 800"]
  expect ["Place", "Size", "Left end", "Right end"].map(it => tab.value(it))
    == ["1100", "4", "150", "-150"]
  tab.type("Chosen piece", "Ring at 800")
  expect tab.texts(css(".figure small")) == ["on the rule", "15 right", "mm"]
  expect tab.value("Height") == "190" and tab.is_disabled("Remove")
}

test "a figure goes to the nearest step, and stops at its limit" {
  tab = open_tab("/?event=workshop")
  for (typed, shown) in [(1003, "1005"), (5000, "1200"), (5000, "1200"), (-3, "100")] {
    set_figure(tab, "Place", typed)
    expect tab.value("Place") == shown
  }

  // What changed nothing isn't a step to undo.
  tab.click("Decrease place")
  tab.click("Undo")
  expect tab.value("Place") == "1200"
}

test "without the haystack he comes down far behind, and hears nothing of hay" {
  tab = open_tab("/?event=workshop")
  tab.type("Chosen piece", "Haystack at 730")
  tab.click("Remove")
  run_race(tab, 18, 0, 6)
  expect report(tab) == [
    "He came down 172 mm behind the saddle's center, and can reach only 18 mm.",
    "The bird got away. Try fewer clicks.",
  ]

  // Event 1 still has its own.
  tab.click("Event 1: The First Bump")
  run_race(tab, 18, 0, 6)
  expect report(tab)[0] == "He landed 8 mm ahead of the saddle's center, with 417 mm to go."
}

test "a fourth of a kind can't be added, and Undo takes back one change at a time" {
  tab = open_tab("/?event=workshop")
  restart_from(tab, "A bare track")
  for _ in 0..3 { tab.click("Add awning") }
  expect tab.is_disabled("Add awning") and tab.is_enabled("Add bump")
  expect pieces(tab) == ["Awning at 600", "Awning at 500", "Awning at 400", "Ring at 800"]
  tab.click("Blue, which turns him")
  tab.click("Increase length")
  expect tab.texts(css(".figure small"))[..2] == ["400 to 295", "30 left to 150 left"]

  tab.click("Undo")
  expect tab.value("Length") == "100" and tab.is_checked("Blue, which turns him")
  tab.click("Undo")
  expect not tab.is_checked("Blue, which turns him")
  for left in [3, 2, 1, 4] {
    tab.click("Undo")
    expect pieces(tab).size == left
  }
}

test "the Workshop's tools are disabled during a race" {
  tab = open_tab("/?event=workshop")
  tab.click("Release!")
  expect ["Add fence", "Flip", "Remove", "Place", "Increase size"].all(
    control => tab.is_disabled(control)
  )
}
