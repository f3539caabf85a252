import json
import test_tabs { BrowserTab, css, wait }
import ./long_voyage
import ./helpers/charts { press_on_card, resume_chart }
import ./helpers/playing { ask_for, close_the_bay, drain_the_lake, lay, play_long_move }
import ./helpers/reading { figures }
import ./helpers/saves { fill_room, saved_voyage }
import ./helpers/voyages { bay_move, load, open_bay, open_game, open_long_voyage }

with test_tabs

test "undo brings a drained lake back by name, even after a reload" {
  tab = open_game()
  expect tab.is_disabled("Undo") and tab.is_disabled("Redo")
  close_the_bay(tab)
  before = tab.texts(css("[role=treeitem], .hand button, .log p"))
  drain_the_lake(tab)
  tab.reload()
  expect figures(tab) == "15 2 38"
  tab.click("Undo")
  expect tab.texts(css("[role=treeitem], .hand button, .log p")) == before
  tab.click("Redo")
  expect figures(tab) == "15 2 38"
  tab.press("ctrl+z")
  tab.reload()
  expect figures(tab) == "17 3 39"
}

test "just the last 60 moves can be undone, even after a reload" {
  set_time_limit(120s)
  tab = open_long_voyage(101)
  tab.focus(css("#board"))
  for _ in 0..59 { tab.press("ctrl+z") }
  tab.click("Undo")
  expect figures(tab) == "206 7 ∞" and tab.is_disabled("Undo")
  tab.press_in(css("#board"), "ctrl+z")
  tab.press("ctrl+shift+z")
  expect figures(tab) == "207 7 ∞"

  tab.reload()
  tab.click("Undo")
  expect figures(tab) == "206 7 ∞" and tab.is_disabled("Undo")
  expect tab.texts(css("#sighted")) == ["12 of 12"]
}

test "turned and flipped moves are saved as they were played" {
  tab = open_long_voyage(0)
  for number in 1..=3 { play_long_move(tab, number) }
  recorded = long_voyage.recording_to(3)
  expect recorded.moves.any(move => move.pose.is_flipped and move.pose.turns % 2 == 1)
  expect saved_voyage(tab) == recorded
}

test "a saved voyage is replayed up to its first impossible move" {
  tab = open_game([bay_move, Move { ..bay_move, column: 0 }, bay_move])
  expect figures(tab) == "17 3 39"
  tab.store(:local, "voyage", "not a voyage")
  tab.reload()
  expect figures(tab) == "8 2 40"
}

fn day_of_play(tab: BrowserTab) -> Int? {
  json.decode<Saved>(tab.stored(:local, "voyage") else "").played_on
}

test "starting, placing, undoing, redoing and resuming each record the day of play" {
  set_time_limit(120s)
  tab = open_bay()
  ask_for(tab, "Random deal")
  expect day_of_play(tab) == 20_878
  wait(24h)
  lay(tab, 1, 11, 11)
  expect day_of_play(tab) == 20_879
  wait(24h)
  tab.click("Undo")
  expect day_of_play(tab) == 20_880
  wait(24h)
  tab.click("Redo")
  expect day_of_play(tab) == 20_881
  wait(24h)
  resume_chart(tab, 1)
  expect day_of_play(tab) == 20_882 and figures(tab) == "17 3 39"
}

test "opening, viewing, a key that does nothing and not going on leave the day of play" {
  set_time_limit(120s)
  tab = open_game()
  is_old_save = each(true, false)
  if is_old_save { load(tab, [bay_move]) } else { close_the_bay(tab) }
  fill_room(tab)
  wait(24h)
  tab.reload()
  tab.press_in(css("#board"), "ctrl+shift+z")
  tab.click("Chart room")
  press_on_card(tab, 1, "View")
  tab.click("Back to my voyage")
  ask_for(tab, "Today's deal")
  tab.click("Don't go on")
  expect day_of_play(tab) == if is_old_save { none } else { some(20_878) }
}
