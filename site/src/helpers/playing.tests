// Takes a player's steps on the page.
import test_tabs { BrowserTab, css }
import ../long_voyage

// Clicks wherever the mouse is.
pub fn click(tab: BrowserTab) {
  tab.pointer_down()
  tab.pointer_up()
}

// Holds a cluster over a square, by the keys. The first arrow brings it to the middle of the map.
pub fn hold(tab: BrowserTab, cluster: Int, column: Int, row: Int) {
  tab.press_in(css("#board"), "{cluster}")
  tab.press("escape")
  tab.press("up")
  for _ in 0..(column - 11).abs() {
    tab.press(if column < 11 { "left" } else { "right" })
  }

  for _ in 0..(row - 11).abs() {
    tab.press(if row < 11 { "up" } else { "down" })
  }
}

pub fn lay(tab: BrowserTab, cluster: Int, column: Int, row: Int) {
  hold(tab, cluster, column, row)
  tab.press("enter")
}

// This is for the deal of seed 0, where the mesa closes the gap in the middle island.
pub fn close_the_bay(tab: BrowserTab) { lay(tab, 1, 12, 15) }

// The strait cuts through the top of that island.
pub fn drain_the_lake(tab: BrowserTab) { lay(tab, 2, 11, 9) }

// Aims one of the long voyage's moves, counting from 1.
pub fn aim_long_move(tab: BrowserTab, number: Size) {
  move = long_voyage.recording().moves[number - 1]
  held = long_voyage.after(number - 1).cluster(move.slot, move.pose)
  tab.press_in(css("#board"), "{move.slot + 1}")
  if move.pose.is_flipped { tab.press("f") }
  for _ in 0..move.pose.turns { tab.press("r") }
  hold(tab, move.slot + 1, move.column + held.width / 2, move.row + held.height / 2)
}

pub fn play_long_move(tab: BrowserTab, number: Size) {
  aim_long_move(tab, number)
  tab.press("enter")
}

pub fn ask_for(tab: BrowserTab, deal: Str) {
  tab.click("New voyage")
  tab.click(deal)
}
