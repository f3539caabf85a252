import test_tabs { css, wait }
import ./playing { close_the_bay, drain_the_lake, open_game }

with test_tabs

test "an animal stays in the guide after its home has drained" {
  tab = open_game()
  expect tab.texts(css("#sighted")) == ["3 of 12"] and tab.is_visible("Depth 3: Not yet sighted")
  close_the_bay(tab)
  drain_the_lake(tab)
  expect tab.texts(css("#sighted")) == ["4 of 12"]
  tab.click("Depth 3: The blossom hedgehog")
  expect tab.is_visible("Its home is an island in a lake on an island. Each is worth 4 wonder.")
}

test "a first sighting is announced once, and the guide hints at the next" {
  tab = open_game()
  expect tab.texts(css(".rumor"))
    == ["Something stranger lives on an island in a lake on an island."]
  close_the_bay(tab)
  expect tab.is_visible("New in your field guide: the blossom hedgehog.")
  expect tab.texts(css(".rumor"))
    == ["Something stranger lives in a lake on an island in a lake on an island."]
  wait(10s)
  tab.click("Undo")
  close_the_bay(tab)
  expect tab.count(css(".toast")) == 0
}
