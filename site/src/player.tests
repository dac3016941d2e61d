// What a player does, for the page tests to share.
import test_tabs { BrowserTab }

// A heading here is in degrees to the left, as it is in the rules.
pub fn set_dials(tab: BrowserTab, clicks: Int, heading: Int, grip: Int) {
  tab.type("Spring", "{clicks}")
  tab.type("Heading", "{-heading}")
  tab.type("Grip", "{grip}")
}

pub fn run_race(tab: BrowserTab, clicks: Int, heading: Int, grip: Int) {
  set_dials(tab, clicks, heading, grip)
  tab.click(test_tabs.css("#release"))
  tab.click("Skip to the finish")
}

pub fn restart_from(tab: BrowserTab, course: Str) {
  tab.click("Restart from…")
  tab.click(course)
}

pub fn report(tab: BrowserTab) -> List<Text> { tab.texts(test_tabs.css(".report :is(.finding, .advice)")) }

pub fn pieces(tab: BrowserTab) -> List<Text> { tab.texts(test_tabs.css(".bench option")) }

pub fn set_figure(tab: BrowserTab, figure: Str, setting: Int) {
  tab.type(figure, "{setting}")
  tab.press("enter")
}
