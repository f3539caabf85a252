// Which of app.css's layouts a window gets, on each side of the sizes at which that changes.
import test_tabs { BrowserTab, css }
import ./helpers/voyages { open_game }

with test_tabs

// The hand is left of the map in three columns, right of it in two, and below it in one.
fn column_count(tab: BrowserTab) -> Int {
  (map, helm) = (tab.bounding_box(css("#board")), tab.bounding_box(css(".helm")))
  if helm.x + helm.width <= map.x { return 3 }
  if map.x + map.width <= helm.x { return 2 }
  expect map.y + map.height <= helm.y
  1
}

// Each has a width, a height and the number of columns. A rem is 16 pixels.
const windows: List<(Int, Int, Int)> = [
  (1153, 481, 3), (1152, 481, 2), (1153, 480, 2), (1153, 1400, 3), (1152, 1400, 1),
  (881, 800, 2), (880, 800, 1),
  (552, 360, 2), (551, 360, 1),
  (1920, 274, 2), (1920, 273, 1),
]

test "a window's width, height and shape decide how many columns it has" {
  set_time_limit(120s)
  tab = open_game()
  for (width, height, columns) in windows {
    tab.resize(width, height)
    expect (width, height, column_count(tab)) == (width, height, columns)
  }
}

// If this fails, a media query is out of step with the sizes that it's made of.
test "the narrowest and the lowest windows with two columns have a map of just 200 pixels" {
  tab = open_game()
  for (width, height) in [(552, 360), (1920, 274)] {
    tab.resize(width, height)
    expect tab.bounding_box(css("#board")).width.floor() == 200.0
  }
}

test "in two columns below 328 pixels high, the forecast is wider than the map" {
  tab = open_game()
  for (height, is_wider) in [(327, true), (328, false)] {
    tab.resize(800, height)
    (map, forecast) = (tab.bounding_box(css("#board")), tab.bounding_box(css(".lookout")))
    expect (forecast.width > map.width) == is_wider
  }
}
