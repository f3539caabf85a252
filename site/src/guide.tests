import test_tabs { css }
import ./playing { close_the_bay, drain_the_lake, open_game }

with test_tabs

test "an animal stays in the guide after its home has drained" {
  tab = open_game()
  expect tab.texts(css("#sighted")) == ["3 of 12"] and tab.is_visible("Depth 3: Not yet sighted")
  close_the_bay(tab)
  drain_the_lake(tab)
  expect tab.texts(css("#sighted")) == ["4 of 12"]
  tab.click("Depth 3: The blossom hedgehog")
  expect tab.is_visible("Its home is an island in a lake on an island. Each is worth 4 wonder.")
}
