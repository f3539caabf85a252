// Moves that cut a place in two and join it to others, on the deal for seed 0.
import test_tabs { BrowserTab, css }
import ./cluster { Pose }
import ./sketches { at }
import ./voyage { Move, Voyage }
import ./helpers/playing { hold }
import ./helpers/reading { figures, lookout }
import ./helpers/voyages { open_game }

const cove = Move { slot: 2, pose: Pose {}, column: 1, row: 9 }
const turned_strait = Move { slot: 1, pose: Pose { turns: 2 }, column: 4, row: 7 }

fn played(moves: [Move]) -> Voyage {
  var game = Voyage(0)
  for move in moves { expect game.play(move) }
  game
}

fn place_at(game: Voyage, column: Int, row: Int) -> Text {
  place = game.atlas.place_at(at(column, row))
  "{place.title.name}, {place.area()}"
}

test "an island whose largest piece joins a larger one takes its name to its other piece" {
  expect place_at(played([cove]), 1, 9) == "Isle of Willowness, 4"
  game = played([cove, turned_strait])
  expect place_at(game, 11, 8) == "Pebblestead Island, 31"
  expect place_at(game, 1, 9) == "Fencombe Holm, 8"
  expect not game.atlas.places.any(place => place.title.name == "Isle of Willowness")
  expect game.score() == 14
}

test "a lesser piece that joins nothing is a new island, though the old name is lost" {
  game = played([turned_strait])
  expect place_at(game, 11, 8) == "Pebblestead Island, 31"
  expect place_at(game, 5, 9) == "Isle of Willowness, 4"
  expect game.latest_events().map(it => it.report())
    == ["Isle of Willowness rises in the sea.", "Fencombe Holm becomes part of Pebblestead Island."]
  expect game.score() == 11
}

test "an island that keeps its name on its largest piece leaves a smaller island its own" {
  game = played([Move { slot: 1, pose: Pose {}, column: 7, row: 9 }])
  expect place_at(game, 11, 8) == "Pebblestead Island, 15"
  expect place_at(game, 5, 9) == "Fencombe Holm, 22"
  expect game.score() == 12
}

fn details_of(tab: BrowserTab, name: Str) -> Text {
  tab.click(css("[role=treeitem]", showing: name))
  tab.texts(css(".details p:last-child")).join("")
}

test "the forecast, the log and the tree follow the name, through a reload and an undo"
    with test_tabs {
  told = "Isle of Willowness becomes part of Fencombe Holm."
  tab = open_game([cove])
  tab.press_in(css("#board"), "2")
  for _ in 0..2 { tab.press("r") }
  hold(tab, 2, 6, 8)
  expect lookout(tab) == told
  tab.press("enter")
  expect tab.texts(css(".log p")) == [told, "Isle of Willowness rises in the sea."]
  expect figures(tab) == "14 2 38"

  rows = tab.texts(css("[role=treeitem]"))
  tab.reload()
  expect tab.texts(css("[role=treeitem]")) == rows
  expect not rows.any(row => row.contains("Willowness"))
  expect details_of(tab, "Fencombe Holm") == "It has 8 squares and 2 puffins."

  tab.click("Undo")
  expect details_of(tab, "Fencombe Holm").starts_with("It has 13 squares")
  expect details_of(tab, "Isle of Willowness").starts_with("It has 4 squares")
  expect figures(tab) == "13 2 39"
}
