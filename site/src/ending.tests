import json
import test_tabs { BrowserTab, css }
import ./cluster { Pose }
import ./long_voyage
import ./records { Records }
import ./voyage { Move, Voyage }
import ./helpers/charts { finished_card, room_listing }
import ./helpers/playing { close_the_bay, lay, play_long_move }
import ./helpers/reading { figures }
import ./helpers/voyages { open_game, open_long_voyage }

with test_tabs

// The mesa is kept for the last move, and 39 other clusters are piled in the southeast corner. That
// leaves an island of ten squares there, with a lake of one.
fn one_move_left() -> BrowserTab {
  open_game(List.filled(39, Move { slot: 2, pose: Pose {}, column: 17, row: 17 }))
}

test "the last move ends the voyage, and counts its animals" {
  tab = one_move_left()
  expect not tab.is_visible("Sail again")
  close_the_bay(tab)
  expect tab.texts(css("#pedigree")) == ["Cinderhaven Island is an island in a lake on an island."]
  expect tab.texts(css(".ending li")) == ["15 puffins", "3 lily frogs", "1 blossom hedgehog"]
  expect tab.texts(css("#result")) == ["25 wonder Your best is 25."]
  tab.click("Copy result")
  result = tab.copied() else ""
  tab.click("Keep building")
  tab.click("Copy link")
  expect result.lines() == [
    "Islands Within Lakes: 25 wonder. I charted Cinderhaven Island, an island in a lake on an island.",
    "1 January 1970: {tab.copied() else ""}",
  ]
}

test "a voyage that ends at depth 7 counts the animals of every level" {
  tab = open_long_voyage(39)
  play_long_move(tab, 40)
  expect tab.texts(css("#pedigree"))
    == ["Cindervale Eyot is an island{" in a lake on an island".repeat(3)}."]
  expect tab.count(css(".ending > .portrait .animal-snail")) == 1
  expect tab.texts(css(".ending li")) == [
    "13 puffins",
    "6 lily frogs",
    "4 blossom hedgehogs",
    "4 crowned axolotls",
    "3 jackalopes",
    "2 lantern jellies",
    "1 lighthouse snail",
  ]
  expect tab.texts(css("#result")) == ["208 wonder Your best is 208."]
}

test "building after the end doesn't raise the best score" {
  tab = one_move_left()
  close_the_bay(tab)
  tab.click("Keep building")
  lay(tab, 1, 9, 19)
  expect figures(tab) == "28 3 ∞"
  tab.click("New voyage")
  expect tab.is_visible("Your best voyage found 25 wonder.")
}

test "undoing the first move of free play doesn't bring the result back" {
  tab = open_long_voyage(40)
  tab.click("Keep building")
  lay(tab, 1, 11, 11)
  tab.click("Undo")
  expect not tab.is_visible("Keep building")
}

test "undo and redo pass through the end without a stop, but playing it again shows the result" {
  set_time_limit(120s)
  start = each(39, 40, 42)
  tab = open_long_voyage(start)
  for made in start..42 {
    if made == 40 { tab.click("Keep building") }
    lay(tab, 1, 11, 11)
  }

  for key in ["ctrl+z", "ctrl+shift+z", "ctrl+z"] {
    for _ in 0..3 {
      tab.press_in(css("#board"), key)
      expect tab.count(css("dialog")) == 0
    }
  }

  lay(tab, 1, 11, 11)
  expect tab.is_visible("Keep building")
}

fn best_in_harbor(tab: BrowserTab) -> List<Text> {
  tab.click("New voyage")
  shown = tab.texts(css("dialog p")).filter(line => line.starts_with("Your best"))
  tab.click("Stay here")
  shown
}

test "a later voyage replaces the best score only by beating it" {
  (best, expected) = each((24, 25), (25, 25), (26, 26))
  tab = one_move_left()
  tab.store(:local, "records", "\{\"deepest\":2,\"best_score\":{best}}")
  close_the_bay(tab)
  tab.reload()
  expect tab.texts(css("#result")) == ["25 wonder Your best is {expected}."]
}

test "undoing the last move and finishing worse leaves the best score and the sighting" {
  tab = one_move_left()
  close_the_bay(tab)
  tab.click("Keep building")
  tab.click("Undo")
  tab.reload()
  expect best_in_harbor(tab) == ["Your best voyage found 25 wonder."]

  // Out at sea, the mesa has one puffin. The bay's frog is gone, and its hedgehog is a puffin too.
  lay(tab, 1, 9, 19)
  expect tab.texts(css("#result")) == ["21 wonder Your best is 25."]
  tab.click("Keep building")
  expect tab.texts(css("#sighted")) == ["4 of 12"]
}

test "a higher score before the last move doesn't count" {
  tab = open_long_voyage(38)
  play_long_move(tab, 39)
  expect figures(tab) == "209 7 1" and best_in_harbor(tab).is_empty()
  play_long_move(tab, 40)
  expect tab.texts(css("#result")) == ["208 wonder Your best is 208."]
}

test "records that another tab has only just saved aren't lowered" {
  tab = one_move_left()
  tab.store(:local, "records", `{"deepest":7,"best_score":208}`, is_heard: false)
  close_the_bay(tab)
  tab.reload()
  expect tab.texts(css("#result")) == ["25 wonder Your best is 208."]
  expect tab.texts(css("#sighted")) == ["8 of 12"]
}

test "if the records are lost, the saved voyage's animals and score still count" {
  tab = open_long_voyage(40)
  if each(true, false) {
    tab.store(:local, "records", "not records")
    tab.reload()
  }

  expect tab.texts(css("#result")) == ["208 wonder Your best is 208."]
  expect tab.texts(css("#sighted")) == ["8 of 12"] and tab.count(css(".toast")) == 0
}

test "lost records come back from a voyage that has since gone past its end, and been drained" {
  tab = open_long_voyage(161)
  expect best_in_harbor(tab) == ["Your best voyage found 208 wonder."]
  expect tab.texts(css("#sighted")) == ["12 of 12"]
}

test "loading any stretch of a voyage leaves the records that playing it would have" {
  set_time_limit(120s)
  count = each(0, 22, 23, 39, 41, 100)
  saved = long_voyage.recording()
  var played = Voyage(saved.seed), earned = Records()
  for move in saved.moves[..count] {
    expect played.play(move)
    earned.note(played)
  }

  tab = open_long_voyage(count)
  expect json.decode<Records>(tab.stored(:local, "records") else "\{}") == earned
}

test "a new voyage can be called off, and otherwise clears all but the field guide" {
  tab = open_game()
  close_the_bay(tab)
  tab.click("New voyage")
  tab.click("Stay here")
  expect figures(tab) == "17 3 39"
  tab.click("New voyage")
  tab.click(each("Random deal", "Today's deal"))
  expect tab.is_disabled("Undo")
  tab.reload()
  expect figures(tab) == "8 2 40" and tab.texts(css("#sighted")) == ["4 of 12"]
}

test "Sail again can be called off, which brings the result back, and otherwise keeps the map" {
  set_time_limit(120s)
  tab = open_long_voyage(40)
  tab.click("Sail again")
  expect tab.texts(css("dialog h2")) == ["Set sail"]
  tab.click("Stay here")
  expect tab.texts(css("#result")) == ["208 wonder Your best is 208."]
  tab.click("Sail again")
  tab.click("Random deal")
  expect tab.count(css("dialog")) == 0 and figures(tab) == "8 2 40"
  expect room_listing(tab) == [finished_card]
}
