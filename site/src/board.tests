import test_tabs { BrowserTab, css }
import ./voyage { Move }
import ./helpers/playing { aim_long_move, click, close_the_bay, hold }
import ./helpers/reading { figures, lookout }
import ./helpers/saves { saved_voyage }
import ./helpers/voyages { bay_move, open_by_touch, open_game, open_long_voyage }

with test_tabs

fn pixels(tab: BrowserTab, squares: Int) -> F64 {
  (F64(squares) + 0.5) * tab.bounding_box(css("#board")).width / 23.0
}

fn point(tab: BrowserTab, column: Int, row: Int) {
  tab.point_at(css("#board"), pixels(tab, column), pixels(tab, row))
}

// Where the mesa's one square of water is drawn.
fn held_water(tab: BrowserTab) -> List<Int> {
  ["x", "y"].map(axis => (tab.attribute(css(".held .tile-water"), axis)?.to_int() else -40) / 40)
}

test "closing a ring is foretold, and then makes an island in a lake" {
  tab = open_game()
  expect figures(tab) == "8 2 40"
  hold(tab, 1, 12, 15)
  expect lookout(tab)
    == "A new lake forms on Pebblestead Island. Cinderhaven Island reaches depth 3."
  expect tab.texts(css("#gain")) == ["+9"]
  expect tab.count(css(".promised")) == 1 and tab.count(css(".threatened")) == 0
  tab.click("Place")
  expect figures(tab) == "17 3 39"
  expect lookout(tab) == "Cinderhaven Island is an island in a lake on an island."
}

test "a careless channel gets a warning, and then drains the lake" {
  tab = open_game()
  close_the_bay(tab)
  hold(tab, 2, 11, 9)
  expect lookout(tab).starts_with("Careful! ") and lookout(tab).contains("drains into the sea.")
  expect tab.texts(css("#gain")) == ["−2"]
  expect tab.count(css(".promised")) == 0 and tab.count(css(".threatened")) == 2
  tab.press("enter")
  tab.press("enter")
  expect figures(tab) == "15 2 38"
}

test "a channel at depth 11 costs just what was foretold" {
  tab = open_long_voyage(160)
  expect figures(tab) == "1,774 11 ∞"
  aim_long_move(tab, 161)
  expect lookout(tab)
    == "Careful! Lake Dapplestead drains into the sea. Ivyness Garden becomes part of Dapplemoor Holm. And 8 more changes."
  expect tab.texts(css("#gain")) == ["−1,571"] and tab.count(css(".threatened")) == 10
  tab.press("enter")
  expect figures(tab) == "203 7 ∞"
}

test "a move that only crowds an animal out says so" {
  tab = open_game([bay_move] + List.filled(3, Move { ..bay_move, column: 17, row: 17 }))
  hold(tab, 3, 18, 3)
  expect tab.texts(css("#gain")) == ["−1"]
  expect lookout(tab) == "No ring closes, and 1 animal loses its home."
}

test "turning and flipping move the held cluster's squares" {
  tab = open_game()
  hold(tab, 1, 11, 11)
  expect held_water(tab) == [11, 12]
  tab.press("r")
  expect held_water(tab) == [10, 11]
  tab.click("Flip")
  expect held_water(tab) == [12, 11]
  tab.click("Cluster 1: Mesa")
  expect held_water(tab) == [11, 12]
}

test "a cluster stops at the rim, and comes back at the first key" {
  tab = open_game()
  hold(tab, 1, -5, 11)
  expect held_water(tab) == [2, 12]
  tab.press("right")
  expect held_water(tab) == [3, 12]
}

test "a new voyage hints at the bay, Alt doesn't aim, Escape withdraws and Space places" {
  tab = open_game()
  expect lookout(tab) == "Lay land across the gap in the middle island, and its bay becomes a lake."
  expect tab.texts(css(".logbook p"))
    == ["Nothing to report yet. Close a ring, and the new place will be named here."]
  hold(tab, 1, 12, 15)
  tab.press("alt+up")
  expect held_water(tab) == [12, 16]
  tab.press("escape")
  expect tab.count(css(".held")) == 0
  tab.press("space")
  expect figures(tab) == "8 2 40"
  hold(tab, 1, 12, 15)
  tab.press("space")
  expect figures(tab) == "17 3 39" and saved_voyage(tab).moves == [bay_move]
}

test "a click with Ctrl held places nothing, and a plain one on the same spot does" {
  tab = open_game()
  point(tab, 12, 15)
  tab.key_down("ctrl")
  click(tab)
  tab.key_up("ctrl")
  expect figures(tab) == "8 2 40"
  click(tab)
  expect figures(tab) == "17 3 39" and saved_voyage(tab).moves == [bay_move]
}

test "a double click places one cluster" {
  tab = open_game()
  point(tab, 12, 15)
  expect held_water(tab) == [12, 16]
  click(tab)
  click(tab)
  expect figures(tab) == "17 3 39"
}

test "a double click that slips two pixels over a line places one cluster" {
  tab = open_game()
  line = (pixels(tab, 11) + pixels(tab, 12)) / 2.0
  for x in [line + 1.0, line - 1.0] {
    tab.point_at(css("#board"), x, pixels(tab, 15))
    click(tab)
  }

  expect figures(tab) == "17 3 39"
}

test "in any direction, a tremor doesn't bring the next cluster, and a move of one square does" {
  set_time_limit(120s)
  tab = open_game()
  (middle, square) = (pixels(tab, 11), pixels(tab, 1) - pixels(tab, 0))
  for i in 0..8 {
    (across, down) = [(1, 0), (-1, 0), (0, 1), (0, -1), (1, 1), (-1, -1), (1, -1), (-1, 1)][i]
    point(tab, 3, 3)

    // From just inside the square's edge, to just outside it, and then a whole square on.
    for (distance, placed) in [(0.45, 1), (0.6, 1), (1.45, 2)] {
      reach = distance * square
      tab.point_at(css("#board"), middle + F64(across) * reach, middle + F64(down) * reach)
      click(tab)
      expect figures(tab).ends_with(" {40 - 2 * i - placed}")
    }
  }
}

test "a press that's let go off the map places nothing, and a right click only turns" {
  tab = open_game()
  point(tab, 12, 15)
  tab.pointer_down()
  point(tab, -3, 15)
  tab.pointer_up()
  point(tab, 11, 11)
  tab.right_click(css("#board"))
  expect held_water(tab) == [10, 11]
  expect figures(tab) == "8 2 40"
}

test "a finger taps and drags to aim, and only the button places" {
  tab = open_game()
  tab.tap(css("#board"))
  expect held_water(tab) == [11, 12]
  tab.finger_down(css("#board"), pixels(tab, 3), pixels(tab, 3))
  tab.finger_move(css("#board"), pixels(tab, 4), pixels(tab, 7))
  if each(true, false) { tab.finger_up() } else { tab.cancel_touch() }
  expect held_water(tab) == [12, 16] and figures(tab) == "8 2 40"
  tab.tap("Place")
  expect figures(tab) == "17 3 39"
}

// The fingers are put on the map, at points that are measured from the window's corner.
fn finger_on_map(tab: BrowserTab, x: F64, y: F64, finger: Int) {
  board = tab.bounding_box(css("#board"))
  tab.finger_down(css("#board"), x - board.x, y - board.y, finger: finger)
}

fn aimed(tab: BrowserTab) -> List<Text> {
  tiles = List.filled_by(tab.count(css(".held .tile")), i => {
    ["x", "y"]
      .map(axis => tab.attribute(css(".held .tile:nth-child({i + 1})"), axis) else "")
      .join(" ")
  })

  tiles + tab.texts(css(".lookout"))
}

test "pinching to check a harmless move leaves it where it was aimed" {
  set_time_limit(120s)
  tab = open_by_touch(39, 390, 844)
  finger_on_map(tab, 59.0, 175.0, 1)
  tab.finger_up()
  expect lookout(tab) == "No ring closes, and nothing is lost."
  (before, board) = (aimed(tab), tab.bounding_box(css("#board")))
  finger_on_map(tab, 160.0, 257.0, 1)
  finger_on_map(tab, 230.0, 222.0, 2)
  for step in 1..=10 {
    (across, down) = (4.0 * F64(step), 2.0 * F64(step))
    tab.finger_move(css("#board"), 160.0 - across - board.x, 257.0 + down - board.y, finger: 1)
    tab.finger_move(css("#board"), 230.0 + across - board.x, 222.0 - down - board.y, finger: 2)
  }

  for finger in 1..=2 { tab.finger_up(finger: finger) }
  expect aimed(tab) == before
  tab.tap("Place")
  expect figures(tab).starts_with("209 ")
}

// Each finger's height in the window. At 390 by 844, 470 is on the line below the map.
const finger_heights: List<(F64, F64)> = [(200.0, 260.0), (400.0, 470.0), (470.0, 400.0)]

test "wherever two fingers land and however they move, the aim is as it was before the first" {
  set_time_limit(120s)
  (is_aimed, (first, second)) = (each(true, false), each(finger_heights))
  tab = open_by_touch(0, 390, 844)
  if is_aimed { tab.tap(css("#board")) }
  before = aimed(tab)

  // The first finger may have dragged already. The browser zooms for a long way, but not a short.
  for head_start in [0.0, 40.0] {
    for spread in [0.0, 4.0, 70.0, -40.0] {
      tab.finger_down(css("main"), 100.0 + head_start, first)
      tab.finger_move(css("main"), 100.0, first)
      tab.finger_down(css("main"), 220.0, second, finger: 2)
      tab.finger_move(css("main"), 100.0 - spread, first)
      tab.finger_move(css("main"), 220.0 + spread, second, finger: 2)
      tab.finger_up(finger: if spread > 0.0 { 1 } else { 2 })
      left = if spread > 0.0 { 2 } else { 1 }
      tab.finger_move(css("main"), 160.0, if left == 1 { first } else { second }, finger: left)
      tab.finger_up(finger: left)
      expect aimed(tab) == before
    }
  }

  finger_on_map(tab, 59.0, 175.0, 1)
  tab.finger_up()
  expect aimed(tab) != before and figures(tab) == "8 2 40"
}

test "a second finger on Place lays nothing in the middle of a drag" {
  tab = open_by_touch(0, 390, 844)
  tab.tap(css("#board"))
  finger_on_map(tab, 59.0, 175.0, 1)
  tab.finger_move(css("#board"), 120.0, 200.0)
  tab.finger_down("Place", 10.0, 10.0, finger: 2)
  tab.finger_up(finger: 2)
  tab.finger_up()
  expect figures(tab) == "8 2 40"
}

test "lifting a resting thumb doesn't throw the cluster under the other finger" {
  tab = open_game()
  tab.tap(css("#board"))
  tab.finger_down(css("#board"), pixels(tab, 1), pixels(tab, 21))
  tab.finger_down(css("#board"), pixels(tab, 18), pixels(tab, 3), finger: 2)
  tab.finger_up()
  expect held_water(tab) == [11, 12]
}

test "of three fingers, lifted in any order, none taps" {
  set_time_limit(120s)
  tab = open_game()
  for order in [[1, 2, 3], [1, 3, 2], [2, 1, 3], [2, 3, 1], [3, 1, 2], [3, 2, 1]] {
    hold(tab, 1, 11, 11)
    for finger in 1..=3 {
      tab.finger_down(css("#board"), pixels(tab, 6 * finger), pixels(tab, 3), finger: finger)
    }

    for finger in order {
      tab.finger_up(finger: finger)
      expect held_water(tab) == [11, 12]
    }
  }
}

test "the keys work again as soon as the mouse comes back from the family tree" {
  tab = open_game()
  tab.click(css("[role=treeitem]", text: "Isle of Amberford 1"))
  point(tab, 11, 11)
  tab.press("r")
  expect held_water(tab) == [10, 11]
}
