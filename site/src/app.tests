import test_tabs { css, open_tab }

with test_tabs

test "the page opens on the first event, and any other can be chosen" {
  tab = open_tab("/")
  expect tab.texts(css("h2")) == ["1. The First Bump"]
  tab.click("Event 4: Market Day")
  expect tab.texts(css("h2")) == ["4. Market Day"]
  expect tab.texts(css("nav [aria-current=true]")) == ["4"]
}
