import test_tabs { BrowserTab, css, wait }
import ./helpers/boxes { expect_in_window }
import ./helpers/playing { close_the_bay, drain_the_lake, play_long_move }
import ./helpers/voyages { open_game, open_long_voyage }

with test_tabs

test "an animal stays in the guide after its home has drained" {
  tab = open_game()
  expect tab.texts(css("#sighted")) == ["3 of 12"] and tab.is_visible("Depth 3: Not yet sighted")
  close_the_bay(tab)
  drain_the_lake(tab)
  expect tab.texts(css("#sighted")) == ["4 of 12"]
  tab.click("Depth 3: The blossom hedgehog")
  expect tab.is_visible("Its home is an island in a lake on an island. Each is worth 4 wonder.")
}

test "a sighting that couldn't be saved is saved with the next move" {
  tab = open_game()
  tab.set_storage_full(true)
  close_the_bay(tab)
  tab.set_storage_full(false)
  drain_the_lake(tab)
  tab.reload()
  expect tab.texts(css("#sighted")) == ["4 of 12"]
}

test "a first sighting is announced once, and the guide hints at the next" {
  tab = open_game()
  expect tab.texts(css(".rumor"))
    == ["Something stranger lives on an island in a lake on an island."]
  close_the_bay(tab)
  expect tab.is_visible("New in your field guide: the blossom hedgehog.")
  expect tab.texts(css(".rumor"))
    == ["Something stranger lives in a lake on an island in a lake on an island."]
  wait(10s)
  tab.click("Undo")
  close_the_bay(tab)
  expect tab.count(css(".toast")) == 0
}

test "a move from depth 9 to 11 announces both animals, and completes the guide" {
  tab = open_long_voyage(80)
  play_long_move(tab, 81)
  tab.reload()
  expect tab.texts(css("#sighted")) == ["10 of 12"] and tab.count(css(".unseen")) == 2
  expect tab.texts(css(".rumor"))
    == ["Something stranger lives{" in a lake on an island".repeat(5)}."]

  play_long_move(tab, 82)
  expect tab.count(css(".toast")) == 2
  expect tab.is_visible("New in your field guide: the star whale.")
  expect tab.is_visible("New in your field guide: the world turtle.")
  expect tab.texts(css("#sighted")) == ["12 of 12"] and tab.count(css(".unseen, .rumor")) == 0
  tab.click("Depth 11: The world turtle")
  expect tab.texts(css(".entry p")) == [
    "On its back is a sea. In that sea is an island.",
    "Its home is an island{" in a lake on an island".repeat(5)}. Each is worth 350 wonder.",
  ]
}

test "an animal's page gives away neither its name nor its note until it's sighted" {
  tab = open_game()
  tab.click("Depth 3: Not yet sighted")
  expect tab.texts(css(".entry h2, .entry p"))
    == ["Not yet sighted", "Its home is an island in a lake on an island. Each is worth 4 wonder."]
}

fn sight(tab: BrowserTab, deepest: Int) {
  tab.store(:local, "records", "\{\"deepest\":{deepest},\"best_score\":0}")
  expect tab.texts(css("#sighted")) == ["{deepest + 1} of 12"]
}

// The twelve tiles and the hint are inside the panel and on the screen, and none covers another.
fn expect_whole_guide(tab: BrowserTab, width: Int, height: Int) {
  tab.resize(width, height)
  expect_in_window(tab, ".guide", width, height)
  panel = tab.bounding_box(css(".guide"))
  boxes = tab.bounding_boxes(css(".species .portrait, .rumor"))
  expect boxes.size == 13
  expect boxes[..12].all(tile => tile.width >= 40.0 and tile.height >= 40.0)
  for i, box in boxes {
    expect panel.x <= box.x and box.x + box.width <= panel.x + panel.width
    expect panel.y <= box.y and box.y + box.height <= panel.y + panel.height
    expect boxes[..i].all(it => it.x + it.width <= box.x or it.y + it.height <= box.y)
  }
}

test "the whole guide shows on a laptop" {
  tab = open_game()
  for deepest in [2, 7, 10] {
    sight(tab, deepest)
    for height in [768, 650] { expect_whole_guide(tab, 1366, height) }
  }
}

test "the whole guide shows beside the map in any window from 650 high, with its longest hint" {
  set_time_limit(120s)
  tab = open_game()
  sight(tab, 10)
  for width in [1153, 1280, 1440, 1920] {
    for height in [650, 720, 721, 800, 900, 1080] { expect_whole_guide(tab, width, height) }
  }
}
