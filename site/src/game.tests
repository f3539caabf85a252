import test_tabs { css, open_tab, wait }
import ./cluster { Pose }
import ./long_voyage { Recording }
import ./playing {
  close_the_bay, drain_the_lake, figures, open_game, open_long_voyage, play_long_move,
}

with test_tabs

test "undo brings a drained lake back by name, even after a reload" {
  tab = open_game()
  expect tab.is_disabled("Undo") and tab.is_disabled("Redo")
  close_the_bay(tab)
  before = tab.texts(css("[role=treeitem], .hand button, .log p"))
  drain_the_lake(tab)
  tab.reload()
  expect figures(tab) == "15 2 38"
  tab.click("Undo")
  expect tab.texts(css("[role=treeitem], .hand button, .log p")) == before
  tab.click("Redo")
  expect figures(tab) == "15 2 38"
  tab.press("ctrl+z")
  tab.reload()
  expect figures(tab) == "17 3 39"
}

test "turned and flipped moves are saved as they were played" {
  tab = open_long_voyage(0)
  for number in 1..=3 { play_long_move(tab, number) }
  recorded = long_voyage.recording()
  expect recorded.moves[..3].any(move => move.pose.is_flipped and move.pose.turns % 2 == 1)
  expect json.decode<Recording>(tab.stored(:local, "voyage") else "")
    == Recording { seed: recorded.seed, moves: recorded.moves[..3] }
}

test "two tabs take turns at one voyage" {
  first = open_game()
  second = open_tab("/")
  close_the_bay(first)
  drain_the_lake(second)
  expect figures(first) == "15 2 38"
  first.click("Undo")
  expect figures(second) == "17 3 39"
}

test "a saved voyage is replayed up to its first impossible move" {
  mesa = Move { slot: 0, pose: Pose {}, column: 11, row: 14 }
  tab = open_game([mesa, Move { ..mesa, column: 0 }, mesa])
  expect figures(tab) == "17 3 39"
  tab.store(:local, "voyage", "not a voyage")
  tab.reload()
  expect figures(tab) == "8 2 40"
}

test "newcomers share a deal on one day, and get another the next" {
  today = open_tab("/", browser: "first").screen()
  expect open_tab("/", browser: "second").screen() == today
  wait(24h)
  expect open_tab("/", browser: "third").screen() != today
}
