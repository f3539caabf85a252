import test_tabs { BrowserTab, css }
import ./playing { close_the_bay, drain_the_lake, open_game }

with test_tabs

fn generation(tab: BrowserTab, depth: Int) -> List<Text> {
  tab.texts(css("[role=treeitem][aria-level=\"{depth + 1}\"]"))
}

fn pick(tab: BrowserTab, row: Str) { tab.click(css("[role=treeitem]", text: row)) }

test "a new lake joins the tree above its island, and leaves when it drains" {
  tab = open_game()
  close_the_bay(tab)
  expect tab.texts(css("[role=treeitem]"))[..4]
    == ["The Sea", "Pebblestead Island 2", "Loch Willowness 2", "Cinderhaven Island 4"]
  expect generation(tab, 3) == ["Cinderhaven Island 4"]
  expect tab.count(css("[aria-level=\"4\"] .animal-hedgehog")) == 1
  expect tab.texts(css("#tally")) == ["6 islands and 2 lakes"]
  drain_the_lake(tab)
  expect generation(tab, 1).has("Cinderhaven Island 1")
  expect generation(tab, 2) == ["Tealmarch Water 2"] and generation(tab, 3).is_empty()
}

test "picking a place describes it and marks it on the map, until the next move" {
  tab = open_game()
  close_the_bay(tab)
  pick(tab, "Pebblestead Island 2")
  expect tab.texts(css(".details p")) == [
    "Pebblestead Island is an island in the sea.",
    "It has 26 squares and 2 puffins, with room for 2 more.",
  ]
  expect tab.attribute(css(".picked"), "d")?.bytes.count(it => it == 'M') == 2
  drain_the_lake(tab)
  expect tab.count(css(".details, .picked")) == 0
}

test "a branch that's been closed stays closed as the map changes" {
  tab = open_game()
  pick(tab, "Isle of Amberford 1")
  tab.press("left")
  close_the_bay(tab)
  expect generation(tab, 2) == ["Loch Willowness 2"]
}
