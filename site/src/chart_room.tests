import test_tabs { css, open_tab }
import ./cluster { Pose }
import ./long_voyage
import ./room { Room }
import ./helpers/boxes { is_within_width }
import ./helpers/charts { bay_card, cards, long_card, press_on_card, room_listing }
import ./helpers/playing { ask_for, close_the_bay }
import ./helpers/reading { figures }
import ./helpers/saves { fill_room, saved_charts }
import ./helpers/voyages { open_bay, open_game, open_long_voyage }

with test_tabs

test "the bay is kept once, however often it's played" {
  set_time_limit(120s)
  tab = open_game()
  tab.click("Chart room")
  expect cards(tab).is_empty() and tab.has_text(css(".room"), "There are no charts yet.")
  tab.press("escape")
  close_the_bay(tab)
  ask_for(tab, "Random deal")
  expect room_listing(tab) == [bay_card]
  ask_for(tab, "Today's deal")
  tab.reload()
  expect room_listing(tab) == [bay_card]

  tab.click("Chart room")
  press_on_card(tab, 1, "Sail this deal")
  expect tab.count(css("dialog")) == 0 and room_listing(tab) == [bay_card]
  close_the_bay(tab)
  expect figures(tab) == "17 3 39"
  ask_for(tab, "Random deal")
  expect room_listing(tab) == [bay_card]
}

test "a room that's open shows what another tab keeps and deletes" {
  set_time_limit(120s)
  first = open_bay()
  second = open_tab("/")
  second.click("Chart room")
  ask_for(first, "Random deal")
  expect cards(second) == [bay_card] and second.texts(css("#space")) == ["1 of 30"]
  first.click("Chart room")
  press_on_card(first, 1, "Delete")
  first.click("Delete it")
  expect cards(second).is_empty()
}

test "deleting asks first, and takes just that chart" {
  set_time_limit(120s)
  tab = open_game()
  fill_room(tab)
  before = saved_charts(tab)
  tab.click("Chart room")
  press_on_card(tab, 2, "Delete")
  expect tab.has_text(css("dialog.confirm"), "3 January 1970, with 1 move")
  tab.click("Leave it")
  expect saved_charts(tab) == before
  press_on_card(tab, 2, "Delete")
  tab.click("Delete it")
  expect saved_charts(tab) == before[..1] + before[2..] and tab.count(css(".kept")) == 29
}

test "if the browser won't save, a chart isn't deleted, and the page says so" {
  set_time_limit(120s)
  tab = open_game()
  fill_room(tab)
  before = saved_charts(tab)
  tab.set_storage_full(true)
  tab.click("Chart room")
  press_on_card(tab, 2, "Delete")
  tab.click("Delete it")
  expect tab.is_visible("The chart couldn't be deleted, because this browser won't save.")
  expect tab.texts(css("#space")) == ["30 of 30"]
  expect before.size == 30 and saved_charts(tab) == before
}

test "a small map has each place's shore, in its level's color" {
  set_time_limit(120s)
  tab = open_long_voyage(160)
  shores = List.filled_by(11, i => tab.count(css(".shore.depth-{i + 1}")))
  deepest = tab.attribute(css(".shore.depth-11 .ground"), "d")
  ask_for(tab, "Today's deal")
  tab.click("Chart room")
  expect cards(tab) == [long_card]
  expect List.filled_by(11, i => tab.count(css(".small-map .depth-{i + 1}"))) == shores
  expect tab.attribute(css(".small-map .depth-11"), "d") == deepest
}

// They differ in their last moves.
pub fn thirty_long_charts() -> Text {
  var full = Room()
  almost = long_voyage.after(159)
  for i in 0..30 {
    var played = copy almost
    expect played.play(played.move_toward(i * 17, i % 3, Pose {}))
    expect full.keep(KeptChart(played, :own(100)))
  }

  full.to_saved()
}

test "a room of 30 long charts fits a laptop and a phone" {
  set_time_limit(120s)
  tab = open_game()
  tab.store(:local, "charts", thirty_long_charts())
  tab.click("Chart room")
  expect tab.count(css(".kept")) == 30
  for (width, height) in [(1366, 650), (390, 844), (320, 700)] {
    tab.resize(width, height)
    expect not tab.overflows_horizontally(css("html, .room, .kept"))
    expect is_within_width(tab.bounding_box(css(".room")), width)
  }
}
