// What a player does and sees, for the page tests to share.
import test_tabs { BrowserTab, TestColor, css }

pub fn open_touch_screen(address: Str, width: Int = 1280, height: Int = 800) -> BrowserTab {
  tab = test_tabs.open_blank_tab()
  tab.add_touch_screen()
  tab.resize(width, height)
  tab.visit(address)
  tab
}

// It's held upright.
pub fn open_phone(address: Str) -> BrowserTab {
  open_touch_screen(address, width: 390, height: 844)
}

// Where the overview draws a place, which is given in millimeters from the start.
pub fn pixel(tab: BrowserTab, along: F64, left: F64, up: F64) -> (F64, F64) {
  box = tab.bounding_box(css("#stage"))
  scale = box.width / 1660.0
  ((158.0 + along + 0.42 * left) * scale, box.height - (150.0 + 0.52 * left + up) * scale)
}

pub fn color(tab: BrowserTab, along: F64, left: F64, up: F64) -> TestColor {
  (x, y) = pixel(tab, along, left, up)
  tab.color_at(css("#stage"), x, y)
}

// Looks for the ghost of a race at 20 clicks, straight, grip 6 on event 1's course. The bird's body
// is dark, the track is pale, and anything between the two is a mistake.
pub fn has_ghost(tab: BrowserTab) -> Bool {
  red = color(tab, 1017.0, 0.0, 33.0).r
  expect red < 190 or red > 220
  red < 190
}

// What a player presses things with. A place in the picture is on the track's middle, unless it's
// said to be to the `left`.
pub table Hand  | finger_number: Int? {
  mouse         | none
  finger        | some(1)
  second_finger | some(2)
}

pub fn Hand.click(self, tab: BrowserTab, control: Str) {
  if self == :mouse { tab.click(control) } else { tab.tap(control) }
}

pub fn Hand.press(self, tab: BrowserTab, along: F64, left: F64 = 0.0) {
  (x, y) = pixel(tab, along, left, 0.0)
  if @finger_number is some(number) { return tab.finger_down(css("#stage"), x, y, finger: number) }
  tab.point_at(css("#stage"), x, y)
  tab.pointer_down()
}

// A mouse that isn't pressed only hovers.
pub fn Hand.slide(self, tab: BrowserTab, along: F64, left: F64 = 0.0) {
  (x, y) = pixel(tab, along, left, 0.0)
  if @finger_number is some(number) { return tab.finger_move(css("#stage"), x, y, finger: number) }
  tab.point_at(css("#stage"), x, y)
}

pub fn Hand.lift(self, tab: BrowserTab) {
  if @finger_number is some(number) { tab.finger_up(finger: number) } else { tab.pointer_up() }
}

pub fn Hand.tap(self, tab: BrowserTab, along: F64, left: F64 = 0.0) {
  @press(tab, along, left: left)
  @lift(tab)
}

pub fn Hand.drag(self, tab: BrowserTab, from: F64, to: F64) {
  @press(tab, from)
  @slide(tab, to)
  @lift(tab)
}

// How far from the start a new Workshop's pieces are.
pub const at_bump = 200.0
pub const at_fence = 380.0
pub const at_haystack = 570.0

// A heading here is in degrees to the left, as it is in the rules.
pub fn set_dials(tab: BrowserTab, clicks: Int, heading: Int, grip: Int) {
  tab.type("Spring", "{clicks}")
  tab.type("Heading", "{-heading}")
  tab.type("Grip", "{grip}")
}

fn text_of(tab: BrowserTab, selector: Str) -> Text { tab.texts(css(selector)).join(", ") }

// The title of the event that's on show.
pub fn billing(tab: BrowserTab) -> Text { text_of(tab, "h2") }

// What the three dials read, as in "20 clicks, straight, 6".
pub fn readings(tab: BrowserTab) -> Text { text_of(tab, ".reading b") }

pub fn heading(tab: BrowserTab) -> Text { text_of(tab, ".heading b") }

pub fn grip_note(tab: BrowserTab) -> Text { text_of(tab, ".grip small") }

pub fn run_race(tab: BrowserTab, clicks: Int, heading: Int, grip: Int) {
  set_dials(tab, clicks, heading, grip)
  tab.click(css("#release"))
  tab.click("Skip to the finish")
}

// Moves the focus to a control, by the Tab key alone.
pub fn tab_to(tab: BrowserTab, control: Str, key: Str = "tab") {
  for _ in 0..40 {
    if tab.is_focused(control) { return }
    tab.press(key)
  }

  panic("the Tab key doesn't reach a control")
}

pub fn restart_from(tab: BrowserTab, course: Str) {
  tab.click("Restart from…")
  tab.click(course)
}

// The report's finding and its advice.
pub fn report(tab: BrowserTab) -> List<Text> { tab.texts(css(".report :is(.finding, .advice)")) }

// The rosettes that the results show as won.
pub fn won(tab: BrowserTab) -> List<Text> { tab.texts(css(".report .won b")) }

pub fn pieces(tab: BrowserTab) -> List<Text> { tab.texts(css(".bench option")) }

pub fn chosen(tab: BrowserTab) -> Text {
  pieces(tab)[tab.value("Chosen piece").to_int() else panic("a piece is always chosen")]
}

pub fn set_figure(tab: BrowserTab, figure: Str, setting: Int) {
  tab.type(figure, "{setting}")
  tab.press("enter")
}

pub fn finding(tab: BrowserTab) -> Text { text_of(tab, ".inspection") }

// Waits for the stewards, if they're at work.
pub fn final_finding(tab: BrowserTab) -> Text {
  expect test_tabs.becomes_true(10s, () => tab.is_enabled("Call the stewards"))
  finding(tab)
}

pub fn inspect(tab: BrowserTab) -> Text {
  tab.click("Call the stewards")
  final_finding(tab)
}

// All that the stable lad has to say.
pub fn tip(tab: BrowserTab) -> Text {
  tab.click("Ask the stable lad")
  for _ in 0..2 {
    if tab.is_visible("Ask him more") { tab.click("Ask him more") }
  }

  expect tab.is_visible("That's all he knows")
  text_of(tab, ".whisper")
}
