// What a player does, for the page tests to share.
import test_tabs { BrowserTab }

// A heading here is in degrees to the left, as it is in the rules.
pub fn set_dials(tab: BrowserTab, clicks: Int, heading: Int, grip: Int) {
  tab.type("Spring", "{clicks}")
  tab.type("Heading", "{-heading}")
  tab.type("Grip", "{grip}")
}

pub fn run_race(tab: BrowserTab, clicks: Int, heading: Int, grip: Int) {
  set_dials(tab, clicks, heading, grip)
  tab.click(test_tabs.css("#release"))
  tab.click("Skip to the finish")
}

// Moves the focus to a control, by the Tab key alone.
pub fn tab_to(tab: BrowserTab, control: Str, key: Str = "tab") {
  for _ in 0..40 {
    if tab.is_focused(control) { return }
    tab.press(key)
  }

  panic("the Tab key doesn't reach a control")
}

pub fn restart_from(tab: BrowserTab, course: Str) {
  tab.click("Restart from…")
  tab.click(course)
}

pub fn report(tab: BrowserTab) -> List<Text> {
  tab.texts(test_tabs.css(".report :is(.finding, .advice)"))
}

pub fn pieces(tab: BrowserTab) -> List<Text> { tab.texts(test_tabs.css(".bench option")) }

pub fn set_figure(tab: BrowserTab, figure: Str, setting: Int) {
  tab.type(figure, "{setting}")
  tab.press("enter")
}

pub fn finding(tab: BrowserTab) -> Text { tab.texts(test_tabs.css(".inspection")).join("") }

// Waits for the stewards, if they're at work.
pub fn final_finding(tab: BrowserTab) -> Text {
  expect test_tabs.becomes_true(10s, () => tab.is_enabled("Call the stewards"))
  finding(tab)
}

pub fn inspect(tab: BrowserTab) -> Text {
  tab.click("Call the stewards")
  final_finding(tab)
}

// All that the stable lad has to say.
pub fn tip(tab: BrowserTab) -> Text {
  tab.click("Ask the stable lad")
  for _ in 0..2 {
    if tab.is_visible("Ask him more") { tab.click("Ask him more") }
  }

  expect tab.is_visible("That's all he knows")
  tab.texts(test_tabs.css(".whisper")).join("")
}
