import test_tabs { BrowserTab, css, open_tab, wait }
import ./player { final_finding, finding, inspect, tip }

with test_tabs

const uninspected = "They try all 14,880 plans, to see if it can be won."
const no_tip = "“I've no tip until the stewards find one.”"

fn move_hay(tab: BrowserTab) {
  tab.type("Chosen piece", "Haystack at 730")
  player.set_figure(tab, "Place", 700)
}

test "the stewards' finding gives the stable lad his tip, and both go when a piece is moved" {
  set_time_limit(240s)
  tab = open_tab("/?event=workshop")
  expect finding(tab) == uninspected and tip(tab) == no_tip
  expect inspect(tab) == "Plans that win: Reunion 395, Bullseye 79, Brass ring 39."
  expect tip(tab) == "“Head 4° right. Wind 17 clicks. Grip 9.”"

  move_hay(tab)
  expect finding(tab) == uninspected and tip(tab) == no_tip
  expect inspect(tab) == "Plans that win: Reunion 372, Bullseye 76, Brass ring 39."
  expect tip(tab) == "“Head 3° right. Wind 18 clicks. Grip 10.”"
  tab.click("Undo")
  expect finding(tab) == uninspected
}

type Upset =
  | moved
  | moved_and_back
  | restarted
  | moved_in_another_tab
  | flipped_and_moved
  | flipped_and_undone
  | flipped_in_another_tab

test "no finding appears if the course changes while the stewards are at work" {
  set_time_limit(240s)
  tab = open_tab("/?event=workshop")
  other = open_tab("/?event=workshop")
  tab.click("Call the stewards")
  wait(30ms)
  expect finding(tab) == "The stewards are at work."
  match each(Upset.all) {
    :moved => move_hay(tab)
    :moved_and_back => {
      move_hay(tab)
      tab.click("Undo")
    }
    :restarted => player.restart_from(tab, "2. Hold Tight")
    :moved_in_another_tab => move_hay(other)
    :flipped_and_moved => {
      tab.click("Flip")
      move_hay(tab)
    }
    :flipped_and_undone => for control in ["Flip", "Undo"] { tab.click(control) }
    :flipped_in_another_tab => other.click("Flip")
  }

  wait(10s)
  expect finding(tab) == uninspected and tip(tab) == no_tip
}

test "the stewards show their progress, and go on while the player races elsewhere" {
  set_time_limit(240s)
  tab = open_tab("/?event=workshop")
  player.restart_from(tab, "8. The Grand Ostrich National")
  tab.click("Call the stewards")
  wait(30ms)
  expect tab.attribute(css("progress"), "value")?.to_int() is some(1..14_880)
  expect tip(tab) == no_tip

  tab.click("Event 3: Making Hay")
  player.run_race(tab, 17, 6, 5)
  wait(10s)
  expect tip(tab) == "“Head 6° left. Wind 17 clicks. Grip 5.”"
  tab.click("Workshop")
  expect finding(tab) == "Plans that win: Reunion 23, Bullseye 2, Brass ring 3."
  expect tip(tab) == "“Head 11° right. Wind 19 clicks. Grip 1.”"
}

test "the stewards carry on through any number of flips, but not through another change" {
  set_time_limit(240s)
  tab = open_tab("/?event=workshop")
  player.restart_from(tab, "7. Separate Ways")
  tab.click("Call the stewards")
  wait(30ms)
  expect finding(tab) == "The stewards are at work."
  for flips in [1, 2] {
    for _ in 0..flips { tab.click("Flip") }
    expect final_finding(tab) == "Plans that win: Reunion 13, Bullseye 1, Brass ring 4."
    expect tip(tab) == "“Head 12° right. Wind 17 clicks. Grip 8.”"
  }

  tab.type("Chosen piece", "Haystack at 490")
  tab.click("Decrease place")
  wait(10s)
  expect finding(tab) == uninspected and tip(tab) == no_tip

  // Nor does a later flip bring them back.
  tab.click("Flip")
  wait(10s)
  expect finding(tab) == uninspected
}

test "a flip that moves no piece doesn't make the stewards start again" {
  set_time_limit(240s)
  tab = open_tab("/?event=workshop")
  tab.type("Chosen piece", "Ring at 800")
  player.set_figure(tab, "Across", 0)
  found = inspect(tab)
  tab.click("Flip")
  expect finding(tab) == found and found.starts_with("Plans that win: Reunion 395")
}
