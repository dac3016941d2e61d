import test_tabs { css, open_tab }
import ./player { pieces }

with test_tabs

test "the arrow keys move the chosen piece, a held key is one change, and Delete removes it" {
  tab = open_tab("/?event=workshop")
  tab.type("Chosen piece", "Haystack at 730")
  tab.press_in(css("#stage"), "shift+up")
  tab.key_down("right")
  for _ in 0..2 { tab.key_repeat("right") }
  tab.key_up("right")
  expect (tab.value("Place"), tab.value("Across")) == ("715", "50")
  tab.press("ctrl+z")
  expect (tab.value("Place"), tab.value("Across")) == ("730", "50")
  tab.press("delete")
  expect pieces(tab) == ["Bump at 1100", "Fence at 920", "Ring at 800"]
}
