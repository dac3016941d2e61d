import test_tabs { css, open_tab }
import ./player { chosen, pieces }

with test_tabs

test "the arrow keys move the chosen piece, a held key is one change, and Delete removes it" {
  tab = open_tab("/?event=workshop")
  tab.type("Chosen piece", "Haystack at 730")
  tab.press_in(css("#stage"), "shift+up")
  tab.key_down("right")
  for _ in 0..2 { tab.key_repeat("right") }
  tab.key_up("right")
  expect (tab.value("Place"), tab.value("Across")) == ("715", "50")
  tab.press("ctrl+z")
  expect (tab.value("Place"), tab.value("Across")) == ("730", "50")
  tab.press("delete")
  expect pieces(tab) == ["Bump at 1100", "Fence at 920", "Ring at 800"]
}

test "an arrow key with Ctrl moves nothing, Backspace removes a piece, and the ring stays" {
  tab = open_tab("/?event=workshop")
  tab.press_in(css("#stage"), "ctrl+right")
  expect chosen(tab) == "Bump at 1100" and tab.is_disabled("Undo")
  tab.press("backspace")
  expect pieces(tab) == ["Fence at 920", "Haystack at 730", "Ring at 800"]
  tab.type("Chosen piece", "Ring at 800")
  tab.press_in(css("#stage"), "delete")
  expect pieces(tab) == ["Fence at 920", "Haystack at 730", "Ring at 800"]
}
