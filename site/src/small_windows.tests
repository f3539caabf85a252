// The page can be played in any window that's at least 320 wide and 160 high.
import test_tabs { BrowserTab, css, open_tab }
import ./helpers/boxes { expect_in_window, is_within_width }
import ./helpers/playing { aim_long_move, ask_for, hold, lay }
import ./helpers/reading { figures, lookout }
import ./helpers/voyages { long_address, open_by_touch }

with test_tabs

test "in half of a phone's screen, there's a map and a warning below it" {
  set_time_limit(120s)
  tab = open_by_touch(39, 412, 360)
  tab.tap(css("#board"))
  expect lookout(tab) == "Careful! Cindervale Eyot is washed away."
  expect tab.texts(css("#gain")) == ["−65"]
  (map, line) = (tab.bounding_box(css("#board")), tab.bounding_box(css("#lookout")))
  expect line.width >= 200.0 and map.y + map.height <= line.y and line.y + line.height <= 360.0
  tab.tap("Place")
  expect figures(tab) == "144 6 ∞"
  tab.click("Keep building")
  for (width, height) in [(412, 360), (360, 310), (320, 256), (341, 162), (455, 217)] {
    tab.resize(width, height)
    expect tab.bounding_box(css("#board")).width >= 200.0
    expect not tab.overflows_horizontally(css("html"))
  }
}

// These include each side of the sizes at which the layout changes.
const widths = [320, 412, 551, 552, 800, 1152, 1153, 1920]
const heights = [160, 220, 273, 274, 300, 360, 481, 700]

fn expect_a_map(tab: BrowserTab, width: Int, height: Int) {
  tab.resize(width, height)
  map = tab.bounding_box(css(".map"))
  expect map.width >= 200.0 and is_within_width(map, width)
  expect not tab.overflows_horizontally(css("html, .helm, .lookout"))

  // Nothing is squeezed out of its panel and under the next.
  (helm, last) = (tab.bounding_box(css(".helm")), tab.bounding_box(css(".helm > :last-child")))
  expect last.y + last.height <= helm.y + helm.height
}

test "at any size there's a map, the forecast shows with it, and the hand and Place can be reached" {
  set_time_limit(120s)
  width = each(widths)
  tab = open_by_touch(39, width, 700)
  tab.tap(css("#board"))
  for height in heights {
    expect_a_map(tab, width, height)
    tab.hover(css(".hand button:last-child"))
    tab.hover("Flip")

    // With the page back at its top, all of the warning shows.
    tab.hover("How to play")
    expect_in_window(tab, "#lookout, .lookout button", width, height)
    expect tab.bounding_box(css("#lookout")).height < tab.bounding_box(css(".lookout")).height
    tab.hover("Place")
  }
}

test "a long forecast shows whole in a small window" {
  set_time_limit(120s)
  tab = open_by_touch(160, 390, 844)
  aim_long_move(tab, 161)
  expect lookout(tab).size > 110
  for (width, height) in [(320, 160), (412, 360), (683, 325), (1366, 274)] {
    tab.resize(width, height)
    expect tab.bounding_box(css("#lookout")).height < tab.bounding_box(css(".lookout")).height
  }
}

test "at any size a viewed chart has a map, and its controls can be reached" {
  set_time_limit(120s)
  width = each(widths)
  tab = open_tab(long_address(39))
  for height in heights {
    expect_a_map(tab, width, height)
    for control in ["Previous move", "Back to my voyage"] { tab.hover(control) }
  }
}

test "in a small window, a toast and the notice of a failed save are in sight, and clear of Place" {
  set_time_limit(120s)
  (width, height) = each((412, 360), (320, 160), (1366, 200))
  tab = open_by_touch(1, width, height)
  ask_for(tab, "Random deal")
  tab.set_storage_full(true)
  lay(tab, 1, 11, 11)
  hold(tab, 1, 11, 11)
  expect_in_window(tab, ".toasts, .notices", width, height)
  place = tab.bounding_box("Place")
  expect not tab.bounding_boxes(css(".toasts, .notices")).any(it => it.overlaps(place))
}
