import test_tabs { BrowserTab, css, open_tab, wait }
import ./long_voyage
import ./room { KeptChart, Room }
import ./helpers/boxes { expect_in_window }
import ./helpers/charts { go_to_move, press_on_card }
import ./helpers/playing { close_the_bay, drain_the_lake }
import ./helpers/reading { banner, figures, lookout, shown_map }
import ./helpers/saves { all_that_is_saved }
import ./helpers/voyages { load, open_bay, open_game }

with test_tabs

fn view_long_chart(tab: BrowserTab, move_count: Size = 160) {
  var shelf = Room()
  expect shelf.keep(KeptChart(long_voyage.after(move_count), :shared))
  tab.store(:local, "charts", shelf.to_saved())
  tab.click("Chart room")
  press_on_card(tab, 1, "View")
}

test "a viewed chart shows just what its player saw after each move" {
  set_time_limit(180s)
  (tab, player, saved) = (open_bay(), open_tab("/", browser: "other"), long_voyage.recording())
  view_long_chart(tab)
  expect tab.is_visible(banner) and tab.value("Go to move") == "160"
  for number in [160, 0, 1, 39, 40, 82, 77] {
    go_to_move(tab, number)
    load(player, saved.moves[..number], seed: saved.seed)
    expect shown_map(tab) == shown_map(player)
    expect tab.count(css("dialog")) == 0
  }
}

test "a viewed chart's animals are counted as they were then" {
  set_time_limit(120s)
  tab = open_bay()
  view_long_chart(tab)
  expect tab.texts(css(".census li"))[..2] == ["1 world turtle", "2 star whales"]
  go_to_move(tab, 0)
  expect tab.texts(css(".census li")) == ["1 lily frog", "6 puffins"]
  expect lookout(tab).ends_with(" is a lake on an island.")
}

fn expect_move(tab: BrowserTab, number: Int) {
  expect tab.value("Move") == "{number}" and tab.value("Go to move") == "{number}"
  expect tab.texts(css(".figures dd"))[2] == "{40 - number}"
}

test "the buttons, the slider and the keys step and jump, and stop at either end" {
  set_time_limit(120s)
  tab = open_bay()
  view_long_chart(tab, 25)
  for (pressed, number) in [
    ("right", 25), ("left", 24), ("home", 0), ("left", 0), ("right", 1), ("end", 25),
  ] {
    tab.press(pressed)
    expect_move(tab, number)
  }

  for (button, number) in [
    ("Previous move", 24), ("To the start", 0), ("Next move", 1), ("To the last move", 25),
  ] {
    tab.tap(button)
    expect_move(tab, number)
  }

  tab.type("Move", "12")
  expect_move(tab, 12)
  tab.press_in("Move", "left")
  expect_move(tab, 11)

  // The family tree has its own use for the arrows.
  tab.click(css("[role=treeitem]", text: "The Sea"))
  tab.press("left")
  expect_move(tab, 11)
  for (typed, number) in [(99, 25), (99, 25), (-1, 0)] {
    go_to_move(tab, typed)
    expect_move(tab, number)
  }
}

test "viewing changes nothing, and the voyage still has its undo and redo afterward" {
  set_time_limit(120s)
  tab = open_game()
  close_the_bay(tab)
  drain_the_lake(tab)
  tab.click("Undo")
  wait(10s)
  mine = shown_map(tab)
  view_long_chart(tab)
  (before, viewed) = (all_that_is_saved(tab), shown_map(tab))
  tab.click(css(".map"))
  for pressed in ["1", "up", "enter", "ctrl+z", "ctrl+z", "ctrl+shift+z"] { tab.press(pressed) }
  expect shown_map(tab) == viewed
  go_to_move(tab, 40)
  tab.click("Back to my voyage")
  expect shown_map(tab) == mine and all_that_is_saved(tab) == before
  expect not tab.is_visible(banner) and tab.is_enabled("Undo")
  tab.press("ctrl+shift+z")
  expect figures(tab) == "15 2 38" and tab.texts(css("#sighted")) == ["4 of 12"]
}

test "another tab's moves leave the viewed chart alone, and are there on the way back" {
  set_time_limit(120s)
  tab = open_bay()
  view_long_chart(tab, 39)
  drain_the_lake(open_tab("/"))
  expect figures(tab) == "209 7 1"
  tab.click("Back to my voyage")
  expect figures(tab) == "15 2 38"
}

test "the viewed map and its controls for stepping are on the screen together" {
  set_time_limit(120s)
  tab = open_bay()
  view_long_chart(tab)
  for (width, height) in [
    (1366, 650), (390, 844), (360, 700), (844, 390), (820, 1100), (1153, 650),
  ] {
    tab.resize(width, height)
    expect not tab.overflows_horizontally(css("html, .helm"))
    expect_in_window(tab, ".map, #banner, .stepper", width, height)
  }
}
