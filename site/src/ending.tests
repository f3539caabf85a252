import test_tabs { BrowserTab, css }
import ./cluster { Pose }
import ./playing { close_the_bay, figures, lay, open_game, open_long_voyage, play_long_move }
import ./voyage { Move }

with test_tabs

// The mesa is kept for the last move, and 39 other clusters are piled in the southeast corner. That
// leaves an island of ten squares there, with a lake of one.
fn one_move_left() -> BrowserTab {
  open_game(List.filled(39, Move { slot: 2, pose: Pose {}, column: 17, row: 17 }))
}

test "the last move ends the voyage, and counts its animals" {
  tab = one_move_left()
  expect not tab.is_visible("Sail again")
  close_the_bay(tab)
  expect tab.texts(css("#pedigree")) == ["Cinderhaven Island is an island in a lake on an island."]
  expect tab.texts(css(".ending li")) == ["15 puffins", "3 lily frogs", "1 blossom hedgehog"]
  expect tab.texts(css("#result")) == ["25 wonder Your best is 25."]
  tab.click("Copy result")
  expect tab.copied()
    == "Islands Within Lakes: 25 wonder. I charted Cinderhaven Island, an island in a lake on an island."
}

test "a voyage that ends at depth 7 counts the animals of every level" {
  tab = open_long_voyage(39)
  play_long_move(tab, 40)
  expect tab.texts(css("#pedigree"))
    == ["Cindervale Eyot is an island{" in a lake on an island".repeat(3)}."]
  expect tab.count(css(".ending > .portrait .animal-snail")) == 1
  expect tab.texts(css(".ending li")) == [
    "13 puffins",
    "6 lily frogs",
    "4 blossom hedgehogs",
    "4 crowned axolotls",
    "3 jackalopes",
    "2 lantern jellies",
    "1 lighthouse snail",
  ]
  expect tab.texts(css("#result")) == ["208 wonder Your best is 208."]
}

test "building after the end doesn't raise the best score" {
  tab = one_move_left()
  close_the_bay(tab)
  tab.click("Keep building")
  lay(tab, 1, 9, 19)
  expect figures(tab) == "28 3 ∞"
  tab.click("New voyage")
  expect tab.is_visible("Your best voyage found 25 wonder.")
}

test "a new voyage can be called off, and otherwise clears all but the field guide" {
  tab = open_game()
  close_the_bay(tab)
  tab.click("New voyage")
  tab.click("Stay here")
  expect figures(tab) == "17 3 39"
  tab.click("New voyage")
  tab.click(each("Random deal", "Today's deal"))
  expect tab.is_disabled("Undo")
  tab.reload()
  expect figures(tab) == "8 2 40" and tab.texts(css("#sighted")) == ["4 of 12"]
}
