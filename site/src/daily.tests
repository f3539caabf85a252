import test_tabs { BrowserTab, css, open_blank_tab, open_tab, wait }
import ./course { Course }
import ./long_voyage
import ./helpers/boxes { expect_controls_clear }
import ./helpers/charts { finished_card, resume_chart, room_listing }
import ./helpers/playing { ask_for, lay, play_long_move }
import ./helpers/reading { banner, figures, not_kept, room_is_full, shown_map }
import ./helpers/saves { all_that_is_saved, fail_to_save, fill_room, saved_charts }
import ./helpers/voyages {
  address_of, bay_move, load, long_address, long_voyage_clock, open_long_voyage,
}

with test_tabs

with Clock = long_voyage_clock()

const greeting = "Here's today's deal."

// The last of these moves is played on the page, and the rest are loaded.
fn play_long_voyage(move_count: Size) -> BrowserTab {
  tab = open_long_voyage(move_count - 1)
  if move_count == 41 { tab.click("Keep building") }
  play_long_move(tab, move_count)
  tab
}

fn come_back(tab: BrowserTab, days: Int, address: Str = "/") {
  wait(24h * days)
  tab.visit(address)
}

fn deal(tab: BrowserTab) -> Text { tab.texts(css("#deal")).join("") }
fn hand(tab: BrowserTab) -> Text { tab.texts(css(".hand button")).join(" ") }

test "yesterday's finished voyage goes to the room, and the page opens on today's deal" {
  set_time_limit(120s)
  tab = play_long_voyage(40)
  tab.reload()
  expect tab.texts(css("#result")) == ["208 wonder Your best is 208."]
  expect tab.is_visible("Voyage complete") and not tab.is_visible(greeting)

  come_back(tab, 1)
  expect tab.texts(css(".toast")).size == 2
  expect tab.is_visible("Your last map is kept in the chart room.")
  for is_first in [true, false] {
    expect tab.is_visible(greeting) == is_first and not tab.is_visible("Voyage complete")
    expect deal(tab) == "4 January 2027" and figures(tab) == "8 2 40"
    expect hand(tab) == "Fjord Dunes Strait" and room_listing(tab) == [finished_card]
    expect tab.texts(css("#sighted")) == ["8 of 12"]
    tab.click("New voyage")
    expect tab.is_visible("Your best voyage found 208 wonder.")
    tab.reload()
  }
}

test "a voyage that's resumed stays for the rest of that day" {
  set_time_limit(120s)
  tab = play_long_voyage(40)
  come_back(tab, 1)
  resume_chart(tab, 1)
  tab.reload()
  expect figures(tab) == "208 7 ∞" and saved_charts(tab).is_empty()
  come_back(tab, 1)
  expect hand(tab) == "Zigzag Mesa Ridge" and room_listing(tab) == [finished_card]
}

test "a voyage that's part-way through stays, and still does on the day that it's finished" {
  set_time_limit(120s)
  tab = play_long_voyage(39)
  come_back(tab, 1)
  expect figures(tab) == "209 7 1" and not tab.is_visible(greeting)
  play_long_move(tab, 40)
  tab.reload()
  expect figures(tab) == "208 7 ∞" and deal(tab) == "3 January 2027"
}

test "a voyage that's been built on stays, unless that's undone" {
  set_time_limit(120s)
  tab = play_long_voyage(41)
  come_back(tab, 9)
  expect figures(tab) == "206 7 ∞" and not tab.is_visible(greeting)
  tab.click("Undo")
  come_back(tab, 1)
  expect deal(tab) == "13 January 2027" and room_listing(tab) == [finished_card]
}

test "a voyage with no moves gives way, and so does one that started by itself" {
  set_time_limit(120s)
  tab = open_tab("/")
  lay(tab, 1, 11, 11)
  tab.click("Undo")
  come_back(tab, 9)
  expect deal(tab) == "12 January 2027" and hand(tab) == "Causeway Crescent Headland"
  expect tab.is_disabled("Undo") and tab.is_disabled("Redo") and room_listing(tab).is_empty()
  expect tab.is_visible(greeting) and tab.count(css(".toast")) == 1
  come_back(tab, 1)
  expect deal(tab) == "13 January 2027" and tab.is_visible(greeting)
}

test "a deal that isn't named by a date stays, with no moves or with 40" {
  set_time_limit(120s)
  tab = open_tab(address_of(Course { seed: 123_456_789, moves: [] }))
  tab.click("Sail this deal")
  if each(false, true) {
    load(tab, List.filled(39, bay_move), seed: 123_456_789)
    lay(tab, 1, 11, 11)
    expect tab.is_visible("Voyage complete")
  }

  before = all_that_is_saved(tab)
  come_back(tab, 1)
  expect deal(tab) == "Deal 123456789" and all_that_is_saved(tab) == before
}

test "a save with no day of play stays until it has one" {
  set_time_limit(120s)
  tab = open_long_voyage(40)
  for days in [9, 1] {
    come_back(tab, days)
    expect figures(tab) == "208 7 ∞" and tab.is_visible("Voyage complete")
  }

  tab.click("Keep building")
  tab.click("Undo")
  tab.click("Redo")
  come_back(tab, 1)
  expect deal(tab) == "14 January 2027"
}

test "the day changes at the player's own midnight, but not on a page that's left open" {
  set_time_limit(120s)
  tab = open_blank_tab()
  tab.set_time_zone("America/New_York")
  load(tab, long_voyage.recording().moves[..39], seed: 20_821)

  // It's 04:00 there. The move is at 18:30, and the reloads are at 23:58 and 00:02.
  wait(14h + 30m)
  tab.visit("/")
  play_long_move(tab, 40)
  wait(5h + 28m)
  tab.reload()
  expect deal(tab) == "3 January 2027"
  wait(4m)
  tab.hide()
  tab.show()
  expect deal(tab) == "3 January 2027" and tab.is_visible("Voyage complete")
  tab.reload()
  expect deal(tab) == "4 January 2027"
}

test "on a phone, the greeting leaves the top buttons and the hand clear" {
  set_time_limit(120s)
  tab = play_long_voyage(40)
  tab.resize(390, 844)
  come_back(tab, 1)
  tab.screenshot("todays_deal")
  expect tab.is_visible(greeting)
  expect_controls_clear(tab, 390, 844)
  tab.tap("Chart room")
  expect tab.is_visible(greeting) and tab.count(css(".kept")) == 1
}

test "today's deal is the same whether it starts by itself or is chosen" {
  set_time_limit(120s)
  tab = play_long_voyage(40)
  come_back(tab, 1)
  chooser = open_tab("/", browser: "chooser")
  ask_for(chooser, "Random deal")
  ask_for(chooser, "Today's deal")
  expect shown_map(tab) == shown_map(chooser) and hand(tab) == hand(chooser)
  expect tab.stored(:local, "voyage") == chooser.stored(:local, "voyage")
}

test "a finished voyage that can't be kept stays, and the page says why without asking" {
  set_time_limit(120s)
  tab = play_long_voyage(40)
  is_full = each(true, false)
  if is_full { fill_room(tab) } else { tab.set_storage_full(true) }
  before = all_that_is_saved(tab)
  come_back(tab, 1)
  reason = if is_full { room_is_full } else { not_kept }
  expect tab.texts(css(".toast")).size == 1
    and tab.is_visible("Today's deal wasn't started. {reason}")
  expect tab.is_visible("Voyage complete") and tab.count(css("dialog")) == 1
  expect deal(tab) == "3 January 2027" and all_that_is_saved(tab) == before

  if is_full { tab.store(:local, "charts", none) } else { tab.set_storage_full(false) }
  tab.reload()
  expect deal(tab) == "4 January 2027" and room_listing(tab) == [finished_card]
}

test "a voyage with no moves gives way even if the room is full" {
  tab = open_tab("/")
  ask_for(tab, "Today's deal")
  fill_room(tab)
  before = saved_charts(tab)
  come_back(tab, 1)
  expect deal(tab) == "4 January 2027" and saved_charts(tab) == before
}

test "opening a link leaves the voyage alone until the page is opened without one" {
  set_time_limit(120s)
  tab = play_long_voyage(40)
  before = all_that_is_saved(tab)
  tab.close()
  wait(24h)
  viewer = open_tab(long_address(3))
  expect viewer.is_visible(banner) and not viewer.is_visible(greeting)
  viewer.click("Back to my voyage")
  expect figures(viewer) == "208 7 ∞" and all_that_is_saved(viewer) == before
  viewer.reload()
  expect deal(viewer) == "4 January 2027" and viewer.is_visible(greeting)
}

test "a damaged link doesn't hold up today's deal" {
  set_time_limit(120s)
  tab = play_long_voyage(40)
  tab.close()
  wait(24h)
  next = open_tab("/#cut")
  expect next.is_visible("That link is damaged.") and next.is_visible(greeting)
  expect deal(next) == "4 January 2027"
}

test "if the records were lost, a voyage that gives way still counts toward them" {
  set_time_limit(120s)
  tab = play_long_voyage(40)
  tab.store(:local, "records", none, is_heard: false)
  come_back(tab, 1)
  tab.click("New voyage")
  expect deal(tab) == "4 January 2027" and tab.texts(css("#sighted")) == ["8 of 12"]
  expect tab.is_visible("Your best voyage found 208 wonder.")
}

test "a tab that was left open follows one that opens on today's deal, and the map is kept once" {
  set_time_limit(120s)
  first = play_long_voyage(40)
  wait(24h)
  second = open_tab("/")
  expect second.is_visible(greeting) and not first.is_visible("Voyage complete")
  lay(first, 1, 11, 11)
  third = open_tab("/")
  for tab in [first, second, third] {
    expect deal(tab) == "4 January 2027" and figures(tab).ends_with(" 39")
  }

  expect saved_charts(third) == [(20_821, 40)] and not third.is_visible(greeting)
}

test "a tab that once failed to save goes on saving after another has opened on today's deal" {
  set_time_limit(120s)
  first = play_long_voyage(40)
  first.click("Keep building")
  fail_to_save(first, () => play_long_move(first, 41))
  wait(24h)
  open_tab("/").close()
  ask_for(first, "Today's deal")
  for _ in 0..12 { lay(first, 1, 11, 11) }
  for _ in 0..2 {
    expect deal(first) == "4 January 2027" and figures(first).ends_with(" 28")
    first.reload()
  }

  expect room_listing(first)
    == ["3 January 2027 | 41 moves, depth 7 | 206 wonder | 208 after move 40", finished_card]
}

test "playing today in another tab keeps the voyage, even if this tab missed that" {
  set_time_limit(120s)
  tab = play_long_voyage(40)
  tab.click("Keep building")
  fill_room(tab)
  wait(24h)
  played_today = (tab.stored(:local, "voyage") else "").replace("_on\":20821", "_on\":20822")
  tab.store(:local, "voyage", played_today, is_heard: false)
  ask_for(tab, "Today's deal")
  tab.store(:local, "charts", none)
  tab.reload()
  expect figures(tab) == "208 7 ∞" and not tab.is_visible(greeting)
}

test "only a date before today gives way, and not if it was played on a later day" {
  expect [0, 20_821].all(seed => gives_way(Voyage(seed), 20_821, today: 20_822))
  expect not [-1, 20_822, 20_823, 100_000].any(
    seed => gives_way(Voyage(seed), 20_821, today: 20_822)
  )
  expect not gives_way(Voyage(100_000), 100_000, today: 100_001)
  expect not gives_way(Voyage(20_821), 20_823, today: 20_822)
}
