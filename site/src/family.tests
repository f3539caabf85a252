import test_tabs { BrowserTab, css }
import ./long_voyage
import ./wildlife { Species }
import ./playing {
  close_the_bay, drain_the_lake, load, open_game, open_long_voyage, play_long_move,
}

with test_tabs

fn generation(tab: BrowserTab, depth: Int) -> List<Text> {
  tab.texts(css("[role=treeitem][aria-level=\"{depth + 1}\"]"))
}

fn pick(tab: BrowserTab, row: Str) { tab.click(css("[role=treeitem]", text: row)) }

test "a new lake joins the tree above its island, and leaves when it drains" {
  tab = open_game()
  close_the_bay(tab)
  expect tab.texts(css("[role=treeitem]"))[..4]
    == ["The Sea", "Pebblestead Island 2", "Loch Willowness 2", "Cinderhaven Island 4"]
  expect generation(tab, 3) == ["Cinderhaven Island 4"]
  expect tab.count(css("[aria-level=\"4\"] .animal-hedgehog")) == 1
  expect tab.texts(css("#tally")) == ["6 islands and 2 lakes"]
  drain_the_lake(tab)
  expect generation(tab, 1).has("Cinderhaven Island 1")
  expect generation(tab, 2) == ["Tealmarch Water 2"] and generation(tab, 3).is_empty()
}

test "picking a place describes it and marks it on the map, until the next move" {
  tab = open_game()
  close_the_bay(tab)
  pick(tab, "Pebblestead Island 2")
  expect tab.texts(css(".details p")) == [
    "Pebblestead Island is an island in the sea.",
    "It has 26 squares and 2 puffins, with room for 2 more.",
  ]
  expect tab.attribute(css(".picked"), "d")?.bytes.count(it => it == 'M') == 2
  drain_the_lake(tab)
  expect tab.count(css(".details, .picked")) == 0
}

test "a branch that's been closed stays closed as the map changes" {
  tab = open_game()
  pick(tab, "Isle of Amberford 1")
  tab.press("left")
  close_the_bay(tab)
  expect generation(tab, 2) == ["Loch Willowness 2"]
}

test "a new voyage's branches are all open" {
  tab = open_game()
  pick(tab, each("The Sea", "Isle of Amberford 1"))
  tab.press("left")
  load(tab, [], seed: 8)
  expect generation(tab, 2).size == 1
}

test "a place that's made after an undo is open, whatever was closed before" {
  tab = open_game()
  close_the_bay(tab)
  pick(tab, "Loch Willowness 2")
  tab.press("left")
  expect generation(tab, 3).is_empty()
  tab.click("Undo")
  close_the_bay(tab)
  expect generation(tab, 3) == ["Cinderhaven Island 4"]
}

// Each row is indented by its level.
fn outline(tab: BrowserTab) -> Text {
  levels = List.filled_by(12, depth => generation(tab, depth))
  rows = tab.texts(css("[role=treeitem]")).map(row => {
    depth = levels.find_where(level => level.has(row)) else panic("a row has no level")
    "  ".repeat(depth) + row
  })

  rows.join("\n")
}

test "the tree goes down eleven generations, and a channel cuts four of them out" {
  tab = open_long_voyage(160)
  expect outline(tab) == """
    The Sea
      Dapplemoor Holm 4
        Lake Dapplestead 8
          Ivyness Garden 16
            Loch Vespervale 32
              Misthaven Eyot 60
                Loch Willowcombe 100
                  Alderhaven Island 160
                    Elderwyn Pool 280
                      Sorrelhaven Cay 360
                        Hazelstead Mere 400
                          Cindervale Eyot 350
        Emberhollow Water 2
      Elderdell Island 1
      Fenbourne Island 1
    """
  expect tab.texts(css("#tally")) == ["8 islands and 6 lakes"]
  for depth, species in Species.all {
    portraits = tab.count(css("[aria-level=\"{depth + 1}\"] .animal-{species.name}"))
    expect portraits == generation(tab, depth).size
  }

  // This far down, the middle of a row is the arrow that closes it.
  tab.click(css("[role=treeitem] .portrait.depth-10"))
  expect tab.texts(css(".details p")) == [
    "Hazelstead Mere is a lake on an island{" in a lake on an island".repeat(4)}.",
    "It has 8 squares and 2 star whales.",
  ]

  play_long_move(tab, 161)
  expect outline(tab) == """
    The Sea
      Misthaven Eyot 4
        Loch Willowcombe 8
          Alderhaven Island 16
            Elderwyn Pool 32
              Sorrelhaven Cay 45
                Hazelstead Mere 50
                  Cindervale Eyot 40
      Dapplemoor Holm 4
        Emberhollow Water 2
      Elderdell Island 1
      Fenbourne Island 1
    """
}

test "the deepest names aren't cut short on a laptop" {
  tab = open_long_voyage(160)
  tab.resize(1280, 800)
  expect not tab.overflows_horizontally(css("[role=treeitem] span"))
}

test "every name fits its own row, at the narrowest of each layout" {
  set_time_limit(120s)
  tab = open_long_voyage(160)
  places = long_voyage.after(160).atlas.places
  for (width, height) in [(320, 700), (800, 700), (1153, 900), (1920, 1000)] {
    tab.resize(width, height)
    expect not tab.overflows_horizontally(css("[role=treeitem] span"))
    for place in places {
      row = tab.bounding_box(css("[role=treeitem]", showing: place.title.name))
      for name in tab.bounding_boxes(css("[role=treeitem] span", text: place.title.name)) {
        expect row.y <= name.y and name.y + name.height <= row.y + row.height
      }
    }
  }
}
