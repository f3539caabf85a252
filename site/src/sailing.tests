import test_tabs { BrowserTab, css, open_tab, wait }
import ./long_voyage
import ./helpers/charts { bay_card, cards, long_card, press_on_card, resume_chart, room_listing }
import ./helpers/playing { ask_for, close_the_bay, drain_the_lake, lay }
import ./helpers/reading { caught_up, figures, not_kept, room_is_full, shown_map }
import ./helpers/saves {
  all_that_is_saved, fill_room, save_unheard, saved_charts, saved_room, saved_voyage,
}
import ./helpers/voyages { bay_move, load, open_bay, open_game, open_long_voyage }

with test_tabs

test "a voyage is kept without its undone moves, and the page says so" {
  set_time_limit(120s)
  tab = open_game()
  close_the_bay(tab)
  drain_the_lake(tab)
  tab.click("Undo")
  tab.click("New voyage")
  expect tab.is_visible("The map that you've made will be kept in the chart room.")
  tab.click(each("Random deal", "Today's deal"))
  expect tab.is_visible("Your last map is kept in the chart room.")
  expect saved_charts(tab) == [(0, 1)] and figures(tab) == "8 2 40"
}

test "a voyage whose moves are all undone isn't kept, and needs no space" {
  tab = open_bay()
  fill_room(tab)
  tab.click("Undo")
  before = saved_charts(tab)
  ask_for(tab, "Today's deal")
  expect tab.count(css("dialog, .toast")) == 0 and tab.texts(css("#deal")) == ["1 March 2027"]
  expect saved_charts(tab) == before
}

test "if the voyage can't be kept, nothing changes unless the player agrees to lose it" {
  set_time_limit(120s)
  tab = open_bay()
  reason = each(room_is_full, not_kept)
  if reason == room_is_full { fill_room(tab) } else { tab.set_storage_full(true) }
  (before, charts) = (all_that_is_saved(tab), saved_charts(tab))
  ask_for(tab, "Random deal")
  expect tab.is_visible(reason)
  if each(true, false) { tab.click("Don't go on") } else { tab.press("escape") }
  expect figures(tab) == "17 3 39" and all_that_is_saved(tab) == before
  expect tab.count(css("dialog, .toast, [role=alert]")) == 0
  tab.reload()
  expect figures(tab) == "17 3 39"

  ask_for(tab, "Random deal")
  tab.click("Go on and lose it")
  expect figures(tab) == "8 2 40" and saved_charts(tab) == charts
  expect tab.count(css("dialog, .toast")) == 0
}

test "the harbor doesn't promise to keep a map that there's no space for" {
  tab = open_bay()
  fill_room(tab)
  tab.reload()
  tab.click("New voyage")
  expect tab.is_visible("To keep the map that you've made, first make space in the chart room.")
}

test "agreeing to lose one voyage doesn't lose the moves that another tab makes meanwhile" {
  set_time_limit(120s)
  first = open_bay()
  fill_room(first)
  second = open_tab("/")
  ask_for(first, "Random deal")
  drain_the_lake(second)
  first.click("Go on and lose it")
  expect first.is_visible(room_is_full)
  expect first.is_visible(
    "If you go on, you'll lose your own voyage: 1 January 1970, with 2 moves."
  )
  first.click("Don't go on")
  expect figures(first) == "15 2 38" and figures(second) == "15 2 38"
}

test "a tab that has missed some moves catches up, and keeps nothing" {
  set_time_limit(120s)
  tab = open_bay()
  is_asked = each(false, true)
  if is_asked { fill_room(tab) }
  before = saved_charts(tab)
  if is_asked { ask_for(tab, "Random deal") }
  save_unheard(tab, long_voyage.recording_to(39))
  if is_asked { tab.click("Go on and lose it") } else { ask_for(tab, "Random deal") }
  expect tab.is_visible(caught_up)
  expect figures(tab) == "209 7 1" and saved_charts(tab) == before
}

test "a chart that this tab hasn't heard of isn't saved over" {
  tab = open_bay()
  tab.click("New voyage")
  var other = room.Room()
  expect other.keep(KeptChart(long_voyage.after(2), :shared))
  tab.store(:local, "charts", other.to_saved(), is_heard: false)
  tab.click("Random deal")
  expect saved_charts(tab) == [(0, 1), (20_821, 2)]
}

test "a resumed chart is the voyage that it was, with its undos and no redo" {
  set_time_limit(180s)
  tab = open_long_voyage(160)
  played = shown_map(tab)
  ask_for(tab, "Today's deal")
  expect room_listing(tab) == [long_card]
  lay(tab, 1, 11, 11)
  resume_chart(tab, 1)
  wait(3s)
  expect figures(tab) == "1,774 11 ∞" and shown_map(tab) == played
  expect tab.texts(css(".hand button")) == ["Channel", "Spit", "Pond"]
  expect saved_charts(tab) == [(20_878, 1)]

  for _ in 0..10 { tab.click("Undo") }
  ask_for(tab, "Random deal")
  expect saved_charts(tab) == [(20_821, 150), (20_878, 1)]
  resume_chart(tab, 1)
  expect tab.is_disabled("Redo") and saved_charts(tab) == [(20_878, 1)]
  tab.focus(css("#board"))
  for _ in 0..49 { tab.press("ctrl+z") }
  tab.click("Undo")
  expect tab.is_disabled("Undo")
  expect saved_voyage(tab).moves.size == 100
}

test "resuming works in a full room, and deleting makes space" {
  set_time_limit(120s)
  tab = open_game()
  fill_room(tab)
  before = saved_charts(tab)
  close_the_bay(tab)
  ask_for(tab, "Random deal")
  tab.click("Don't go on")
  resume_chart(tab, 30)
  expect tab.count(css("dialog")) == 0 and tab.texts(css("#deal")) == ["31 January 1970"]
  expect saved_charts(tab) == [(0, 1)] + before[..29]

  tab.click("Chart room")
  expect cards(tab)[0] == bay_card
  press_on_card(tab, 5, "Delete")
  tab.click("Delete it")
  tab.click("Close the chart room")
  ask_for(tab, "Random deal")
  expect tab.count(css("dialog")) == 0 and figures(tab) == "8 2 40"
  expect saved_charts(tab) == [(30, 1), (0, 1)] + before[..3] + before[4..29]
}

test "resuming the voyage that's being played takes its chart out of the room" {
  tab = open_bay()
  ask_for(tab, "Random deal")
  load(tab, [bay_move])
  resume_chart(tab, 1)
  expect figures(tab) == "17 3 39" and saved_charts(tab).is_empty()
}

test "a chart that another tab has deleted isn't resumed, and the room doesn't overflow" {
  tab = open_bay()
  fill_room(tab)
  tab.click("Chart room")
  var other = saved_room(tab)
  other.remove(copy other.charts[0].course)
  expect other.keep(KeptChart(long_voyage.after(2), :shared))
  tab.store(:local, "charts", other.to_saved(), is_heard: false)
  before = all_that_is_saved(tab)
  press_on_card(tab, 1, "Resume")
  expect tab.is_visible("That chart is no longer in the chart room.")
  expect figures(tab) == "17 3 39" and all_that_is_saved(tab) == before
}

// Chromium has room for 5 × 2^20 characters. The test's own machinery takes a few of those left.
fn leave_space_for(tab: BrowserTab, characters: Int) {
  used = tab.stored_keys(:local).sum(name => name.size + (tab.stored(:local, name)?.size else 0))
  tab.store(:local, "junk", "x".repeat(5 * 1024 * 1024 - used - "junk".size - characters))
}

test "a swap that can't be saved changes nothing, and going on doesn't lose the chart" {
  set_time_limit(120s)
  tab = open_long_voyage(100)
  ask_for(tab, "Random deal")
  load(tab, [bay_move, bay_move])
  tab.click("Undo")

  // There's no space at all, or enough for the bay's chart but not for the long voyage's save.
  if each(true, false) { tab.set_storage_full(true) } else { leave_space_for(tab, 2000) }
  before = all_that_is_saved(tab)
  resume_chart(tab, 1)
  expect tab.is_visible(not_kept)
  tab.click("Don't go on")
  expect all_that_is_saved(tab) == before and cards(tab).size == 1
  tab.click("Close the chart room")
  expect figures(tab) == "17 3 39" and tab.is_enabled("Redo")

  resume_chart(tab, 1)
  tab.click("Go on and lose it")
  expect figures(tab) == "1,774 11 ∞" and saved_charts(tab) == [(20_821, 100)]
}
