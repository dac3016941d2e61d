// What's typed in a figure's box, and when it takes effect.
import json
import random
import test_tabs { BrowserTab, css, open_tab, wait }
import ./layout
import ./piece { Figure, Piece }
import ./player { Hand, at_bump, at_fence, at_haystack, chosen, open_phone, pieces }
import ./workshop { Draft }

with test_tabs

test "a height that's typed for the fence is the fence's, when a finger then taps the haystack" {
  set_time_limit(120s)
  tab = open_phone("/?event=workshop")
  Hand.finger.tap(tab, at_fence)
  tab.type("Height", "150")
  Hand.finger.tap(tab, at_haystack)
  expect chosen(tab) == "Haystack at 730" and tab.value("Height") == "110"
  Hand.finger.tap(tab, at_fence)
  expect chosen(tab) == "Fence at 920" and tab.value("Height") == "150"
  tab.tap("Undo")
  expect tab.value("Height") == "110" and tab.is_disabled("Undo")
}

test "a typed figure and the finger's drag that follows it are two changes, in that order" {
  set_time_limit(120s)
  tab = open_phone("/?event=workshop")
  tab.type("Place", "1000")
  Hand.finger.drag(tab, at_haystack, 700.0)
  expect pieces(tab) == ["Bump at 1000", "Fence at 920", "Haystack at 600", "Ring at 800"]
  tab.tap("Undo")
  expect pieces(tab) == ["Bump at 1000", "Fence at 920", "Haystack at 730", "Ring at 800"]
  tab.tap("Undo")
  expect pieces(tab)[0] == "Bump at 1100" and tab.is_disabled("Undo")
}

test "a figure that's half typed when another piece is pressed goes to the piece that it was for" {
  set_time_limit(120s)
  tab = open_tab("/?event=workshop")
  tab.type("Place", "1150")
  Hand.mouse.drag(tab, at_haystack, 600.0)
  expect pieces(tab) == ["Bump at 1150", "Fence at 920", "Haystack at 700", "Ring at 800"]
}

fn saved_pieces(tab: BrowserTab) -> List<Piece> {
  text = tab.stored(:local, "ostrich-workshop") else return layout.of_event(1).pieces
  (json.try_decode<Draft>(text) else panic("the saved course can be read")).layout.pieces
}

// Undoes every change, and returns the course as it was after each, from the first to the last.
fn unwind(tab: BrowserTab) -> List<List<Piece>> {
  var courses = List<List<Piece>>()
  while tab.is_enabled("Undo") {
    courses.insert(0, saved_pieces(tab))
    tab.click("Undo")
  }

  courses
}

// The ways out of a figure's box, and how many changes of its own each makes to the course.
table Exit    | changes: Int {
  tab_key     | 0
  tap_piece   | 0
  tap_track   | 0
  drag_piece  | 1
  interrupted | 0
  list        | 0
  stepper     | 1
  title       | 0
  add         | 1
  remove      | 1
  flip        | 1
  restart     | 1
  release     | 0
  other_event | 0
}

// `other` is where a piece stands that isn't the chosen one.
fn leave_box(tab: BrowserTab, exit: Exit, hand: Hand, other: F64) {
  match exit {
    :tab_key => tab.press("tab")
    :tap_piece => hand.tap(tab, other)
    :tap_track => hand.tap(tab, 1100.0)
    :drag_piece | :interrupted => {
      hand.press(tab, other)
      hand.slide(tab, 900.0)
      if exit == :drag_piece { return hand.lift(tab) }
      if hand == :finger { return tab.cancel_touch() }
      hand.slide(tab, other)
      hand.lift(tab)
    }
    :list => tab.type("Chosen piece", "Ring at 800")
    :stepper => hand.click(tab, "Decrease place")
    :title => hand.click(tab, "Title")
    :add => hand.click(tab, "Add awning")
    :remove => hand.click(tab, "Remove")
    :flip => hand.click(tab, "Flip")
    :restart => for control in ["Restart from…", "A bare track"] { hand.click(tab, control) }
    :release => {
      hand.click(tab, "Release!")
      tab.press("r")
      hand.click(tab, "Try again")
    }
    :other_event => for control in ["Event 2: Hold Tight", "Workshop"] { hand.click(tab, control) }
  }
}

// The other piece has the same figure at the same setting, at another setting, or not at all.
test "however its box is left, a typed figure is the next change, and changes only its own piece" {
  set_time_limit(240s)
  hand = each(Hand.finger, Hand.mouse)
  (index, figure, setting, other) = each(
    (1, Figure.height, 150, at_haystack),
    (0, Figure.place, 1000, at_fence),
    (2, Figure.radius, 45, at_bump),
  )
  var wanted = copy layout.of_event(1).pieces
  wanted[index] = wanted[index].forced(figure, setting)

  tab = open_phone("/?event=workshop")
  tab.set_frame_rate(4)
  for exit in Exit.all {
    tab.type("Chosen piece", pieces(tab)[index])
    tab.type(figure.title, "{setting}")
    leave_box(tab, exit, hand, other)
    wait(1s)
    courses = unwind(tab)
    expect (exit, courses.first(), courses.size) == (exit, some(wanted), 1 + exit.changes)
  }
}

test "a box that's left for the track shows its true figure, whatever was typed in it" {
  set_time_limit(120s)
  (tab, hand) = (open_phone("/?event=workshop"), each(Hand.finger, Hand.mouse))
  for typed in ["800.5", "", "1102"] {
    tab.type("Place", typed)
    hand.tap(tab, 1100.0)
    wait(1s)
    expect (typed, tab.value("Place")) == (typed, "1100") and tab.is_disabled("Undo")
  }
}

test "a figure doesn't go to the piece that another tab has put in its own piece's place" {
  (typist, other) = (open_tab("/?event=workshop"), open_tab("/?event=workshop"))
  player.restart_from(other, "7. Separate Ways")
  for tab in [typist, other] { tab.type("Chosen piece", pieces(tab)[1]) }
  typist.type("Height", "195")
  other.click("Remove")
  left = saved_pieces(other)
  expect left[1].kind == :fence
  typist.click("Title")
  expect saved_pieces(typist) == left and typist.value("Height") == "{left[1].height}"
}

test "a typed figure doesn't go to the next piece in a heap when a finger is lifted from it" {
  set_time_limit(120s)
  tab = open_phone("/?event=workshop")
  tab.click("Add bump")
  player.set_figure(tab, "Place", 1095)
  tab.type("Chosen piece", "Bump at 1100")
  Hand.finger.press(tab, at_bump)
  tab.focus("Size")
  tab.press("backspace")
  tab.press("delete")
  tab.press("2")
  Hand.finger.lift(tab)
  tab.press("tab")
  expect saved_pieces(tab)[..2].map(it => it.size) == [2, 4]
}

// The bump's place in its box, in the list and in the saved course.
fn bump_places(tab: BrowserTab) -> Text {
  "{tab.value("Place")}, {pieces(tab)[0]}, {saved_pieces(tab)[0].place}"
}

test "Ctrl+Z in a figure's box discards typing that hasn't taken effect, and otherwise undoes" {
  set_time_limit(120s)
  tab = open_tab("/?event=workshop")
  player.set_figure(tab, "Place", 800)
  tab.press("ctrl+z")
  expect bump_places(tab) == "1100, Bump at 1100, 1100"

  tab.press("down")
  expect bump_places(tab) == "1095, Bump at 1095, 1095"
  tab.press("ctrl+z")
  expect bump_places(tab) == "1100, Bump at 1100, 1100"

  player.set_figure(tab, "Place", 800)
  tab.type("Place", "700")
  tab.press("ctrl+z")
  expect bump_places(tab) == "800, Bump at 800, 800"
  tab.press("ctrl+z")
  expect bump_places(tab) == "1100, Bump at 1100, 1100" and tab.is_focused("Place")
  tab.press("tab")
  expect bump_places(tab) == "1100, Bump at 1100, 1100" and tab.is_disabled("Undo")
}

// The bump's place after each change, and what's typed in its box that hasn't taken effect.
type Model { places: List<Int> = [1100], typed: Text? = none }

fn Model.place(self) -> Int { @places[@places.size - 1] }

fn Model.move_to(edit self, place: Int) {
  within = place.clamp(100, 1200)
  if within != @place() { @places.push(within) }
}

fn Model.enter(edit self) {
  if @typed.take()?.to_int() is some(place) { @move_to(place) }
}

fn Model.undo(edit self) {
  if @places.size > 1 { _ = @places.pop() }
}

type Stroke = number | nonsense | enter | arrow | leave | undo_key | undo_button

test "through any run of keys, a figure's box, the course and Undo agree with a plain model" {
  set_time_limit(240s)
  var rng = random.new(each(0..4)), model = Model {}
  tab = open_tab("/?event=workshop")
  for _ in 0..80 {
    stroke = Stroke.all[rng.below(Stroke.all.size)]
    match stroke {
      :number | :nonsense => {
        text = if stroke == :number { "{50 * rng.below(30)}" } else { ["", "-"][rng.below(2)] }
        tab.type("Place", text)
        model.typed = if text == "{model.place()}" { none } else { text }
      }
      :enter if model.typed?.to_int() is not none => {
        tab.press_in("Place", "enter")
        model.enter()
      }
      :arrow if model.typed is none => {
        tab.press_in("Place", "down")
        model.move_to(model.place() - 5)
      }
      :leave => {
        tab.press_in("Place", "tab")
        model.enter()
      }
      :undo_key => {
        tab.press_in("Place", "ctrl+z")
        if model.typed.take() is none { model.undo() }
      }
      :undo_button if model.places.size > 1 => {
        tab.click("Undo")
        model.enter()
        model.undo()
      }
      else => continue
    }

    expect (stroke, saved_pieces(tab)[0].place) == (stroke, model.place())
    expect tab.is_enabled("Undo") == (model.places.size > 1)
    if model.typed is none {
      expect (stroke, tab.value("Place")) == (stroke, "{model.place()}")
    }
  }
}

// The browser keeps one list of edits to undo for all of a page's fields.
test "wherever the focus has gone from a figure's box, Ctrl+Z truly takes back one change" {
  set_time_limit(120s)
  tab = open_tab("/?event=workshop")
  for place in ["Size", "Title", "Chosen piece", "Flip", "Spring", css("#stage")] {
    for setting in [800, 700] { player.set_figure(tab, "Place", setting) }
    for setting in [800, 1100] {
      tab.press_in(place, "ctrl+z")
      expect (place, bump_places(tab)) == (place, "{setting}, Bump at {setting}, {setting}")
    }
  }
}

test "Ctrl+Z goes by the number in the box, and leaves no complaint about what it discards" {
  set_time_limit(120s)
  tab = open_tab("/?event=workshop")
  tab.type("Place", "0800")
  for key in ["enter", "ctrl+z"] { tab.press(key) }
  expect bump_places(tab) == "1100, Bump at 1100, 1100"

  tab.type("Place", "800.5")
  for key in ["ctrl+z", "tab"] { tab.press(key) }
  expect bump_places(tab) == "1100, Bump at 1100, 1100" and tab.count(css("input:invalid")) == 0
  expect not tab.has_text(css("body"), "Place: ")
  tab.type("Place", "800.5")
  tab.press("tab")
  expect tab.has_text(css("body"), "Place: ")
}
