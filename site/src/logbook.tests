import test_tabs { css }
import ./playing { close_the_bay, drain_the_lake, open_game }

test "the log tells of each turn, with the latest first" with test_tabs {
  tab = open_game()
  close_the_bay(tab)
  drain_the_lake(tab)
  expect tab.attribute(css(".log li:first-child"), "value") == "2"
  expect tab.texts(css(".log p")) == [
    "Loch Willowness drains into the sea.",
    "Cinderhaven Island falls back to depth 1.",
    "Loch Willowness forms on Pebblestead Island.",
    "Cinderhaven Island reaches depth 3.",
  ]
}
