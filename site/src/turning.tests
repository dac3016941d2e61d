// What becomes of a press on the picture when the window changes under it.
import test_tabs { BrowserTab }
import ./player { Hand, at_bump, at_haystack, chosen, heading, open_phone, pieces }

with test_tabs

test "turning the phone with a finger on the chosen piece changes nothing, and the picture works on" {
  set_time_limit(240s)
  tab = open_phone("/?event=workshop")
  counts = "Plans that win: Reunion 395, Bullseye 79, Brass ring 39."
  expect player.inspect(tab) == counts
  Hand.finger.press(tab, at_bump)
  tab.resize(844, 390)
  Hand.finger.lift(tab)
  expect chosen(tab) == "Bump at 1100" and player.finding(tab) == counts
  Hand.finger.tap(tab, at_haystack)
  expect chosen(tab) == "Haystack at 730"
  tab.tap("Event 2: Hold Tight")
  Hand.finger.tap(tab, 570.0, left: 100.0)
  expect heading(tab) == "10° left"
}

test "turning it calls off a drag, and a change of height alone doesn't" {
  set_time_limit(120s)
  tab = open_phone("/?event=workshop")
  Hand.finger.press(tab, at_haystack)
  Hand.finger.slide(tab, 700.0)
  expect pieces(tab)[2] == "Haystack at 600"
  tab.resize(844, 390)
  Hand.finger.slide(tab, 900.0)
  Hand.finger.lift(tab)
  expect pieces(tab)[2] == "Haystack at 730" and tab.is_disabled("Undo")

  tab.resize(390, 844)
  Hand.finger.press(tab, at_haystack)
  Hand.finger.slide(tab, 700.0)
  tab.resize(390, 500)
  Hand.finger.lift(tab)
  expect pieces(tab)[2] == "Haystack at 600"
}

// What a press leaves behind if it's seen through, and if it's called off. Two bumps are in a heap,
// and the first is chosen.
table Press | from: F64   | to: F64?    | done: Str                   | called_off: Str {
  steer     | 1000.0      | some(570.0) | "Bump at 1100, 10° left"    | "Bump at 1100, straight"
  tap_heap  | at_bump     | none        | "Bump at 1095, straight"    | "Bump at 1100, straight"
  tap_other | at_haystack | none        | "Haystack at 730, straight" | "Haystack at 730, straight"
  drag      | at_haystack | some(700.0) | "Haystack at 600, straight" | "Haystack at 730, straight"
}

fn begin(tab: BrowserTab, press: Press, hand: Hand) {
  hand.press(tab, press.from)
  if press.to is some(to) {
    hand.slide(tab, to, left: if press == :steer { 100.0 } else { 0.0 })
  }
}

fn outcome(tab: BrowserTab) -> Text { "{chosen(tab)}, {heading(tab)}" }

fn start_over(tab: BrowserTab) {
  player.restart_from(tab, "1. The First Bump")
  tab.click("Add bump")
  player.set_figure(tab, "Place", 1095)
  tab.type("Chosen piece", "Bump at 1100")
  tab.type("Heading", "0")
}

// In the last pair of windows, the picture's width follows the window's height.
test "any press is called off just if the window's width changes, and the next one works" {
  set_time_limit(240s)
  (hand, before, after) = each(
    (Hand.finger, (390, 844), (844, 390)),
    (Hand.finger, (844, 390), (390, 844)),
    (Hand.finger, (390, 844), (391, 844)),
    (Hand.finger, (390, 844), (390, 500)),
    (Hand.mouse, (1280, 800), (600, 800)),
    (Hand.mouse, (1366, 768), (1366, 600)),
  )
  tab = open_phone("/?event=workshop")
  for press in Press.all {
    tab.resize(before.0, before.1)
    start_over(tab)
    begin(tab, press, hand)
    tab.resize(after.0, after.1)
    if after.0 != before.0 { hand.slide(tab, 900.0, left: -100.0) }
    hand.lift(tab)
    expect outcome(tab) == if after.0 == before.0 { press.done } else { press.called_off }

    start_over(tab)
    begin(tab, press, hand)
    hand.lift(tab)
    expect outcome(tab) == press.done
  }
}
