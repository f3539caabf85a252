import test_tabs { css, open_blank_tab, open_tab }
import ./helpers/boxes { expect_controls_clear, expect_in_window }
import ./helpers/playing { ask_for, close_the_bay, hold, lay }
import ./helpers/reading { figures, lookout }
import ./helpers/voyages { load, long_address, open_game, open_long_voyage }

with test_tabs

test "README.md's first ring closes as it says" {
  tab = open_tab("/#0100000000000000000000aa096e2c")
  tab.click("Sail this deal")
  expect tab.texts(css("#deal")) == ["1 January 1970"] and figures(tab) == "8 2 40"
  for pressed in ["1", "up", "right", "down", "down", "down", "down"] { tab.press(pressed) }
  expect lookout(tab)
    == "A new lake forms on Pebblestead Island. Cinderhaven Island reaches depth 3."
  tab.press("enter")
  expect figures(tab) == "17 3 39" and tab.texts(css("[role=treeitem]")).has("Loch Willowness 2")
}

test "the help's pictures show what their captions say" {
  tab = open_game()
  tab.click("How to play")
  depths = [1, 2, 3].map(
    n => [1, 2, 3].map(depth => tab.count(css("figure:nth-child({n}) .depth-{depth}")))
  )
  expect depths == [[1, 1, 0], [1, 1, 1], [2, 0, 0]]
  tab.click("Back to the map")
  expect tab.count(css("dialog")) == 0
}

test "the help explains the opening, the chart room and links, with their limits" {
  tab = open_game()
  tab.click("How to play")
  expect tab.texts(css(".help h3")) == ["Today's deal", "The chart room", "Sharing"]
  expect tab.has_text(css(".help"), "has just 40 moves or none")
  expect tab.has_text(css(".help"), "holds 30") and tab.has_text(css(".help"), "up to 1,000 moves")
}

test "the voyage shows its deal, as the same date in any time zone" {
  tab = open_blank_tab()
  tab.set_time_zone(each("Pacific/Honolulu", "Pacific/Kiritimati"))
  load(tab, [], seed: 20_821)
  tab.visit("/")
  expect tab.texts(css("#deal")) == ["3 January 2027"]
  load(tab, [], seed: 123_456_789)
  expect tab.texts(css("#deal")) == ["Deal 123456789"]
}

test "the map and the hand are on the screen together, from a phone to a desktop" {
  set_time_limit(120s)
  (width, height) = each((360, 700), (820, 1100), (844, 390), (1024, 700), (1920, 1000))
  tab = open_game()
  tab.resize(width, height)
  close_the_bay(tab)
  hold(tab, 2, 11, 9)
  expect not tab.overflows_horizontally(css("html"))
  expect_in_window(tab, "#board, .lookout, .helm", width, height)
}

test "messages leave the top buttons, the hand and Place clear, however far the page is scrolled" {
  set_time_limit(120s)
  (width, height) =
    each((360, 640), (390, 844), (820, 1100), (568, 320), (844, 390), (1024, 700), (1153, 650))
  tab = open_game()
  tab.resize(width, height)
  close_the_bay(tab)
  ask_for(tab, "Random deal")
  tab.set_storage_full(true)
  lay(tab, 1, 11, 11)
  hold(tab, 1, 11, 11)
  expect tab.count(css(".toast")) == 2 and tab.is_visible("Place")
  expect tab.has_text(css(".notices"), "couldn't be saved")
  for step in [0.0] + List.filled(7, 90.0) + [-630.0] {
    tab.scroll_by(css("main"), 0.0, step)
    expect_controls_clear(tab, width, height)
  }
}

test "however many messages pile up on a phone, they stop short of Place" {
  set_time_limit(120s)
  (width, height) = each((360, 640), (844, 390))
  tab = open_blank_tab()
  tab.resize(width, height)
  tab.visit(long_address(3))
  tab.set_storage_full(true)
  for _ in 0..12 { tab.press_in("Keep", "enter") }
  tab.click("Back to my voyage")
  tab.scroll_by(css("main"), 0.0, -900.0)
  pile = tab.bounding_box(css(".toasts"))
  expect tab.count(css(".toast")) == 12
    and pile.y + pile.height <= tab.bounding_box(css(".lookout")).y
  tab.click(css(".hand button:nth-child(2)"))
}

test "the largest figures and the deepest tree fit a phone" {
  tab = open_long_voyage(160)
  tab.resize(360, 700)
  expect not tab.overflows_horizontally(css("html"))
}

test "the page survives being poked at random" {
  set_time_limit(180s)
  tab = open_game()
  close_the_bay(tab)
  tab.run_random_steps(80)
}
