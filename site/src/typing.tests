// What's typed in a figure's box, and when it takes effect.
import test_tabs
import ./player { Hand, at_fence, at_haystack, chosen, open_phone, pieces }

with test_tabs

test "a height that's typed for the fence is the fence's, when a finger then taps the haystack" {
  set_time_limit(120s)
  tab = open_phone("/?event=workshop")
  Hand.finger.tap(tab, at_fence)
  tab.type("Height", "150")
  Hand.finger.tap(tab, at_haystack)
  expect chosen(tab) == "Haystack at 730" and tab.value("Height") == "110"
  Hand.finger.tap(tab, at_fence)
  expect chosen(tab) == "Fence at 920" and tab.value("Height") == "150"
  tab.tap("Undo")
  expect tab.value("Height") == "110" and tab.is_disabled("Undo")
}

test "a typed figure and the finger's drag that follows it are two changes, in that order" {
  set_time_limit(120s)
  tab = open_phone("/?event=workshop")
  tab.type("Place", "1000")
  Hand.finger.press(tab, at_haystack)
  Hand.finger.slide(tab, 700.0)
  Hand.finger.lift(tab)
  expect pieces(tab) == ["Bump at 1000", "Fence at 920", "Haystack at 600", "Ring at 800"]
  tab.tap("Undo")
  expect pieces(tab) == ["Bump at 1000", "Fence at 920", "Haystack at 730", "Ring at 800"]
  tab.tap("Undo")
  expect pieces(tab)[0] == "Bump at 1100" and tab.is_disabled("Undo")
}
