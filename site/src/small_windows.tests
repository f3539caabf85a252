// The page can be played in any window that's at least 320 wide and 160 high.
import test_tabs { BrowserTab, css }
import ./playing { figures, lookout, open_by_touch }

with test_tabs

test "in half of a phone's screen, there's a map and a warning below it" {
  set_time_limit(120s)
  tab = open_by_touch(39, 412, 360)
  tab.tap(css("#board"))
  expect lookout(tab) == "Careful! Cindervale Eyot is washed away."
  expect tab.texts(css("#gain")) == ["−65"]
  (map, line) = (tab.bounding_box(css("#board")), tab.bounding_box(css("#lookout")))
  expect line.width >= 200.0 and map.y + map.height <= line.y and line.y + line.height <= 360.0
  tab.tap("Place")
  expect figures(tab) == "144 6 ∞"
  tab.click("Keep building")
  for (width, height) in [(412, 360), (360, 310), (320, 256), (341, 162), (455, 217)] {
    tab.resize(width, height)
    expect tab.bounding_box(css("#board")).width >= 200.0
    expect not tab.overflows_horizontally(css("html"))
  }
}
