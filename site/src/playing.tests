// Helpers for the page tests. They play the deal for seed 0, whose first hand is a mesa, a strait
// and a cove.
import json
import test_tabs { BoundingBox, BrowserTab, css, open_blank_tab, open_tab }
import ./cluster { Pose }
import ./long_voyage { Recording }
import ./room { KeptChart, Room }
import ./voyage { Move, Voyage }

pub fn load(tab: BrowserTab, moves: [Move], seed: Int = 0) {
  tab.store(:local, "voyage", "\{\"seed\":{seed},\"moves\":{json.encode(moves)}}")
}

pub fn open_game(moves: [Move] = []) -> BrowserTab {
  tab = open_tab("/")
  load(tab, moves)
  tab
}

// This is another deal, which goes all the way down.
pub fn open_long_voyage(move_count: Size) -> BrowserTab {
  (tab, saved) = (open_tab("/"), long_voyage.recording())
  load(tab, saved.moves[..move_count], seed: saved.seed)
  tab
}

// The long voyage, on a touch screen of this size.
pub fn open_by_touch(move_count: Size, width: Int, height: Int) -> BrowserTab {
  (tab, saved) = (open_blank_tab(), long_voyage.recording())
  tab.add_touch_screen()
  tab.resize(width, height)
  load(tab, saved.moves[..move_count], seed: saved.seed)
  tab.visit("/")
  tab
}

// Holds a cluster over a square, by the keys. The first arrow brings it to the middle of the map.
pub fn hold(tab: BrowserTab, cluster: Int, column: Int, row: Int) {
  tab.press_in(css("#board"), "{cluster}")
  tab.press("escape")
  tab.press("up")
  for _ in 0..(column - 11).abs() {
    tab.press(if column < 11 { "left" } else { "right" })
  }

  for _ in 0..(row - 11).abs() {
    tab.press(if row < 11 { "up" } else { "down" })
  }
}

pub fn lay(tab: BrowserTab, cluster: Int, column: Int, row: Int) {
  hold(tab, cluster, column, row)
  tab.press("enter")
}

// Aims one of the long voyage's moves, counting from 1.
pub fn aim_long_move(tab: BrowserTab, number: Size) {
  move = long_voyage.recording().moves[number - 1]
  held = long_voyage.after(number - 1).cluster(move.slot, move.pose)
  tab.press_in(css("#board"), "{move.slot + 1}")
  if move.pose.is_flipped { tab.press("f") }
  for _ in 0..move.pose.turns { tab.press("r") }
  hold(tab, move.slot + 1, move.column + held.width / 2, move.row + held.height / 2)
}

pub fn play_long_move(tab: BrowserTab, number: Size) {
  aim_long_move(tab, number)
  tab.press("enter")
}

// The mesa closes the gap at the bottom of the middle island.
pub fn close_the_bay(tab: BrowserTab) { lay(tab, 1, 12, 15) }

// The strait cuts through the top of that island.
pub fn drain_the_lake(tab: BrowserTab) { lay(tab, 2, 11, 9) }

// The wonder, the depth and the moves left.
pub fn figures(tab: BrowserTab) -> Text { tab.texts(css(".figures dd")).join(" ") }

pub fn lookout(tab: BrowserTab) -> Text { tab.texts(css("#lookout")).join("") }

pub const bay_move = Move { slot: 0, pose: Pose {}, column: 11, row: 14 }

pub fn open_bay() -> BrowserTab { open_game([bay_move]) }

pub fn ask_for(tab: BrowserTab, deal: Str) {
  tab.click("New voyage")
  tab.click(deal)
}

// Fills the room with the player's own charts of one move. The latest is on seed 1, and the oldest
// on 30.
pub fn fill_room(tab: BrowserTab) {
  var full = Room()
  for seed in reverse 1..=30 {
    var played = Voyage(seed)
    expect played.play(bay_move) and full.keep(KeptChart(played, :own(0)))
  }

  tab.store(:local, "charts", full.to_saved())
}

// Each saved chart's seed and its number of moves.
pub fn saved_charts(tab: BrowserTab) -> List<(Int, Int)> {
  Room(tab.stored(:local, "charts") else "").charts
    .map(it => (it.course.seed, it.course.moves.size))
}

// What the open chart room says of each chart.
pub fn cards(tab: BrowserTab) -> List<Text> {
  List.filled_by(
    tab.count(css(".kept")),
    i => tab.texts(css(".kept:nth-child({i + 1}) .facts > *")).join(" | "),
  )
}

// Opens the chart room, reads it and closes it.
pub fn room_listing(tab: BrowserTab) -> List<Text> {
  tab.click("Chart room")
  listing = cards(tab)
  tab.click("Close the chart room")
  listing
}

// The room has to be open, and its charts are counted from 1.
pub fn press_on_card(tab: BrowserTab, number: Int, button: Str) {
  tab.click(css(".kept:nth-child({number}) button", text: button))
}

pub const bay_card = "1 January 1970 | 1 move, depth 3 | 17 wonder"
pub const long_card = "3 January 2027 | 160 moves, depth 11 | 1,774 wonder | 208 after move 40"

pub fn resume_chart(tab: BrowserTab, number: Int) {
  tab.click("Chart room")
  press_on_card(tab, number, "Resume")
}

// The figures, the tree, the log, and the map's names, animals and shores.
pub fn shown_map(tab: BrowserTab) -> List<Text> {
  drawn = List.filled_by(12, depth => "{tab.count(css(".chart .depth-{depth} .animal"))}")
  shores = List.filled_by(
    tab.count(css(".chart .shore")),
    i => tab.attribute(css(".chart .shore:nth-of-type({i + 1}) .ground"), "d") else "",
  )
  tab.texts(css(".figures dd, #deal, [role=treeitem], .log p, .life text")) + drawn + shores
}

pub const caught_up = "Another tab had played on, so this one has caught up instead."

pub fn saved_voyage(tab: BrowserTab) -> Recording {
  json.decode<Recording>(tab.stored(:local, "voyage") else "")
}

// The storage is full for just these steps, and then the notice is dismissed.
pub fn fail_to_save(tab: BrowserTab, steps: fn()) {
  tab.set_storage_full(true)
  steps()
  expect tab.has_text(css(".notices"), "couldn't be saved")
  tab.click(css(".notices button"))
  tab.set_storage_full(false)
}

pub fn all_that_is_saved(tab: BrowserTab) -> List<Text?> {
  tab.stored_keys(:local).map(name => tab.stored(:local, name))
}

pub fn go_to_move(tab: BrowserTab, number: Int) {
  tab.type("Go to move", "{number}")
  tab.press("enter")
}

pub const banner = "You're viewing a chart. This isn't your voyage."

// Every toast is in the window, and no message is over a top button, the hand or Place.
pub fn expect_controls_clear(tab: BrowserTab, width: Int, height: Int) {
  for box in tab.bounding_boxes(css(".toast")) {
    expect box.x >= 0.0 and box.x + box.width <= F64(width)
    expect box.y >= 0.0 and box.y + box.height <= F64(height)
  }

  controls = tab.bounding_boxes(css("nav button, .hand button, .tools button, .lookout button"))
  for box in tab.bounding_boxes(css(".toast, .notices, #notices")) {
    expect controls.all(it => are_apart(it, box))
  }
}

fn are_apart(a: BoundingBox, b: BoundingBox) -> Bool {
  a.x + a.width <= b.x or b.x + b.width <= a.x or a.y + a.height <= b.y or b.y + b.height <= a.y
}
