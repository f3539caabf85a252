import json
import test_tabs { BrowserTab, css, open_tab }
import ./long_voyage { Recording }
import ./playing {
  ask_for, bay_move, close_the_bay, drain_the_lake, figures, fill_room, open_bay, open_game,
  saved_charts,
}

with test_tabs

const full = "The chart room is full."
const unsaved = "The map couldn't be kept, because this browser won't save it."

fn all_that_is_saved(tab: BrowserTab) -> List<Text?> {
  tab.stored_keys(:local).map(name => tab.stored(:local, name))
}

test "a voyage is kept without its undone moves, and the page says so" {
  tab = open_game()
  close_the_bay(tab)
  drain_the_lake(tab)
  tab.click("Undo")
  tab.click("New voyage")
  expect tab.is_visible("The map that you've made will be kept in the chart room.")
  tab.click(each("Random deal", "Today's deal"))
  expect tab.is_visible("Your last map is kept in the chart room.")
  expect saved_charts(tab) == [(0, 1)] and figures(tab) == "8 2 40"
}

test "a voyage whose moves are all undone isn't kept, and needs no space" {
  tab = open_bay()
  fill_room(tab)
  tab.click("Undo")
  before = saved_charts(tab)
  ask_for(tab, "Today's deal")
  expect tab.count(css("dialog, .toast")) == 0 and tab.texts(css("#deal")) == ["1 March 2027"]
  expect saved_charts(tab) == before
}

test "if the voyage can't be kept, nothing changes unless the player agrees to lose it" {
  tab = open_bay()
  reason = each(full, unsaved)
  if reason == full { fill_room(tab) } else { tab.set_storage_full(true) }
  (before, charts) = (all_that_is_saved(tab), saved_charts(tab))
  ask_for(tab, "Random deal")
  expect tab.is_visible(reason)
  if each(true, false) { tab.click("Don't go on") } else { tab.press("escape") }
  expect figures(tab) == "17 3 39" and all_that_is_saved(tab) == before
  expect tab.count(css("dialog, .toast, [role=alert]")) == 0
  tab.reload()
  expect figures(tab) == "17 3 39"

  ask_for(tab, "Random deal")
  tab.click("Go on and lose it")
  expect figures(tab) == "8 2 40" and saved_charts(tab) == charts
  expect tab.count(css("dialog, .toast")) == 0
}

test "the harbor doesn't promise to keep a map that there's no space for" {
  tab = open_bay()
  fill_room(tab)
  tab.reload()
  tab.click("New voyage")
  expect tab.is_visible("To keep the map that you've made, first make space in the chart room.")
}

test "agreeing to lose one voyage doesn't lose the moves that another tab makes meanwhile" {
  first = open_bay()
  fill_room(first)
  second = open_tab("/")
  ask_for(first, "Random deal")
  drain_the_lake(second)
  first.click("Go on and lose it")
  expect first.is_visible(full)
  first.click("Don't go on")
  expect figures(first) == "15 2 38" and figures(second) == "15 2 38"
}

test "a tab that has missed some moves catches up, and keeps nothing" {
  tab = open_bay()
  is_asked = each(false, true)
  if is_asked { fill_room(tab) }
  before = saved_charts(tab)
  if is_asked { ask_for(tab, "Random deal") }
  missed = Recording { seed: 20_821, moves: long_voyage.recording().moves[..39] }
  tab.store(:local, "voyage", json.encode(missed), is_heard: false)
  if is_asked { tab.click("Go on and lose it") } else { ask_for(tab, "Random deal") }
  expect tab.is_visible("Another tab had played on, so this one has caught up instead.")
  expect figures(tab) == "209 7 1" and saved_charts(tab) == before
}

test "a chart that this tab hasn't heard of isn't saved over" {
  tab = open_bay()
  tab.click("New voyage")
  var other = room.Room()
  expect other.keep(KeptChart(long_voyage.after(2), :shared))
  tab.store(:local, "charts", other.to_saved(), is_heard: false)
  tab.click("Random deal")
  expect saved_charts(tab) == [(0, 1), (20_821, 2)]
}
