// A double click on a button that closes a dialog does just what one click does.
import test_tabs { BrowserTab, css, wait }
import ./wildlife
import ./helpers/playing { ask_for, click, lay }
import ./helpers/reading { figures }
import ./helpers/saves { all_that_is_saved, fill_room, saved_voyage }
import ./helpers/voyages { long_voyage_clock, open_bay, open_long_voyage }

with test_tabs

with Clock = long_voyage_clock()

fn click_twice(tab: BrowserTab, button: Str, gap: Duration = 60ms) {
  tab.hover(button)
  click(tab)
  wait(gap)
  click(tab)
}

test "a double click on Keep building lays nothing, and a later click on the map does" {
  set_time_limit(120s)
  (width, height) = each((1920, 1000), (1366, 768))
  tab = open_long_voyage(40)
  tab.resize(width, height)
  click_twice(tab, "Keep building", gap: each(60ms, 250ms))
  expect tab.count(css("dialog")) == 0 and figures(tab) == "208 7 ∞"
  expect saved_voyage(tab).moves.size == 40
  wait(1s)
  tab.point_at(css("#board"), 100.0, 100.0)
  click(tab)
  expect saved_voyage(tab).moves.size == 41
}

test "a double click on Today's deal or Resume lays nothing" {
  set_time_limit(120s)
  tab = open_long_voyage(160)
  tab.resize(1366, 768)
  tab.click("New voyage")
  click_twice(tab, "Today's deal")
  expect figures(tab).ends_with(" 40")
  lay(tab, 1, 11, 11)
  wait(1s)
  ask_for(tab, "Today's deal")
  tab.click("Chart room")
  click_twice(tab, css(".kept:nth-child(2) button", text: "Resume"))
  expect figures(tab) == "1,774 11 ∞" and saved_voyage(tab).moves.size == 160
}

// The steps that bring up each dialog, and then the button that closes it.
const closings: List<List<Text>> = [
  ["How to play", "Back to the map"],
  ["Depth 0: The {wildlife.species_at(0).label}", "Close"],
  ["New voyage", "Stay here"],
  ["New voyage", "Random deal", "Don't go on"],
  ["New voyage", "Today's deal", "Go on and lose it"],
  ["Chart room", "Close the chart room"],
  ["Chart room", "Delete", "Leave it"],
  ["Chart room", "Delete", "Delete it"],
  ["Chart room", "Resume"],
  ["Chart room", "View"],
]

fn first_button(label: Str) -> Text {
  is_on_card = label is "Delete" | "Resume" | "View"
  if is_on_card { css(".kept:first-child button", text: label) } else { label }
}

fn all_that_shows(tab: BrowserTab) -> (Text, List<Text?>) { (tab.screen(), all_that_is_saved(tab)) }

// The point is in the window. The second press slips a little, as a real one does.
fn expect_second_press_to_do_nothing(tab: BrowserTab, x: F64, y: F64, is_by_finger: Bool) {
  for slip in [0.0, 3.0] {
    front = css(if tab.count(css("dialog")) > 0 { "dialog:last-of-type" } else { "main" })
    box = tab.bounding_box(front)
    (across, down) = (x + slip - box.x, y + slip - box.y)
    if not is_by_finger { tab.point_at(front, across, down) }
    before = all_that_shows(tab)
    if is_by_finger {
      tab.finger_down(front, across, down)
      tab.finger_up()
    } else {
      click(tab)
    }

    expect (all_that_shows(tab) == before) == (slip > 0.0)
    wait(250ms)
  }
}

fn expect_one_press_to_count(tab: BrowserTab, button: Str, is_by_finger: Bool) {
  tab.focus(button)
  box = tab.bounding_box(button)
  (x, y) = (box.x + box.width / 2.0, box.y + box.height / 2.0)
  expect_second_press_to_do_nothing(tab, x, y, is_by_finger)
}

test "whichever button closes a dialog, a second click or tap does nothing to what's behind" {
  set_time_limit(120s)
  (is_by_finger, steps) = (each(false, true), each(closings))
  tab = open_bay()
  fill_room(tab)
  if is_by_finger { tab.resize(390, 844) }
  for label in steps[..steps.size - 1] { tab.click(first_button(label)) }
  wait(1s)
  expect_one_press_to_count(tab, first_button(steps[steps.size - 1]), is_by_finger)
}

test "nor does one after a click outside a dialog, or on a message that's over the map" {
  set_time_limit(120s)
  is_by_finger = each(false, true)
  tab = open_bay()
  tab.resize(820, 1100)
  tab.click("New voyage")
  wait(1s)
  expect_second_press_to_do_nothing(tab, 400.0, 150.0, is_by_finger)
  ask_for(tab, "Random deal")
  expect_one_press_to_count(tab, css(".toast button"), is_by_finger)
  tab.set_storage_full(true)
  lay(tab, 1, 11, 11)
  wait(3s)
  expect_one_press_to_count(tab, css(".notices button"), is_by_finger)
}

test "a click on the map places at once if it's elsewhere, and in the same spot a moment later" {
  tab = open_bay()
  tab.click("New voyage")
  tab.hover("Stay here")
  click(tab)
  if each(true, false) { tab.point_at(css("#board"), 100.0, 100.0) } else { wait(600ms) }
  click(tab)
  expect figures(tab).ends_with(" 38")
}
