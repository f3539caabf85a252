import test_tabs { BrowserTab, css }
import ./cluster { Pose }
import ./room { KeptChart, Room }
import ./voyage { Move, Voyage }
import ./helpers/charts { go_to_move, press_on_card }
import ./helpers/playing { close_the_bay, drain_the_lake }
import ./helpers/voyages { open_game }

test "the log tells of each turn, with the latest first" with test_tabs {
  tab = open_game()
  close_the_bay(tab)
  drain_the_lake(tab)
  expect tab.attribute(css(".log li:first-child"), "value") == "2"
  expect tab.texts(css(".log p")) == [
    "Loch Willowness drains into the sea.",
    "Cinderhaven Island falls back to depth 1.",
    "Loch Willowness forms on Pebblestead Island.",
    "Cinderhaven Island reaches depth 3.",
  ]
}

const same_spot = Move { slot: 0, pose: Pose {}, column: 5, row: 5 }

fn number_of_entry(tab: BrowserTab, position: Int) -> Text {
  tab.attribute(css(".log li:nth-child({position})"), "value") else ""
}

// A list's own numbers can't be measured, so this measures the margin that they're drawn in. A
// digit is at least 7 pixels wide there, and so are the dot and the space together.
fn expect_whole_numbers(tab: BrowserTab) {
  margin = tab.bounding_box(css(".log li:first-child")).x - tab.bounding_box(css(".log")).x
  expect margin >= 7.0 * F64(number_of_entry(tab, 1).size + 1)
  expect not tab.overflows_horizontally(css(".log"))
}

test "move 1,234 is numbered with all of its digits" with test_tabs {
  set_time_limit(120s)
  tab = open_game(List.filled(1234, same_spot))
  expect [1, 2, 3].map(position => number_of_entry(tab, position)) == ["1234", "1231", "1228"]
  for (width, height) in [(1366, 768), (390, 844)] {
    tab.resize(width, height)
    tab.focus(css(".log"))
    tab.screenshot("log_{width}")
    expect_whole_numbers(tab)
  }
}

test "a viewed chart shows its move numbers whole, however many digits they have" with test_tabs {
  set_time_limit(180s)
  var played = Voyage(0), shelf = Room()
  for _ in 0..1100 { expect played.play(same_spot) }
  expect shelf.keep(KeptChart(played, :shared))
  tab = open_game()
  tab.store(:local, "charts", shelf.to_saved())
  tab.click("Chart room")
  press_on_card(tab, 1, "View")
  for number in [9, 99, 999, 1100] {
    go_to_move(tab, number)
    expect number_of_entry(tab, 1).size == "{number}".size
    for (width, height) in [(320, 160), (844, 390), (1920, 1000)] {
      tab.resize(width, height)
      expect_whole_numbers(tab)
      expect not tab.overflows_horizontally(css(".jump, .jump label input"))
    }
  }
}
