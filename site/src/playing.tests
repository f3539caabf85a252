// Helpers for the page tests. They play the deal for seed 0, whose first hand is a mesa, a strait
// and a cove.
import json
import test_tabs { BrowserTab, css, open_tab }
import ./voyage { Move }

pub fn open_game(moves: [Move] = []) -> BrowserTab {
  tab = open_tab("/")
  tab.store(:local, "voyage", "\{\"seed\":0,\"moves\":{json.encode(moves)}}")
  tab
}

// Holds a cluster over a square, by the keys. The first arrow brings it to the middle of the map.
pub fn hold(tab: BrowserTab, cluster: Int, column: Int, row: Int) {
  tab.press_in(css("#board"), "{cluster}")
  tab.press("escape")
  tab.press("up")
  for _ in 0..(column - 11).abs() {
    tab.press(if column < 11 { "left" } else { "right" })
  }

  for _ in 0..(row - 11).abs() {
    tab.press(if row < 11 { "up" } else { "down" })
  }
}

pub fn lay(tab: BrowserTab, cluster: Int, column: Int, row: Int) {
  hold(tab, cluster, column, row)
  tab.press("enter")
}

// The mesa closes the gap at the bottom of the middle island.
pub fn close_the_bay(tab: BrowserTab) { lay(tab, 1, 12, 15) }

// The strait cuts through the top of that island.
pub fn drain_the_lake(tab: BrowserTab) { lay(tab, 2, 11, 9) }

// The wonder, the depth and the moves left.
pub fn figures(tab: BrowserTab) -> Text { tab.texts(css(".figures dd")).join(" ") }

pub fn lookout(tab: BrowserTab) -> Text { tab.texts(css("#lookout")).join("") }
