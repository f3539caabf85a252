import test_tabs { BoundingBox, BrowserTab, css }
import ./long_voyage
import ./wildlife { Species }
import ./helpers/playing { close_the_bay, drain_the_lake, play_long_move }
import ./helpers/voyages { load, open_bay, open_game, open_long_voyage }

with test_tabs

fn generation(tab: BrowserTab, depth: Int) -> List<Text> {
  tab.texts(css("[role=treeitem][aria-level=\"{depth + 1}\"]"))
}

fn pick(tab: BrowserTab, row: Str) { tab.click(css("[role=treeitem]", text: row)) }

test "a new lake joins the tree above its island, and leaves when it drains" {
  tab = open_game()
  close_the_bay(tab)
  expect tab.texts(css("[role=treeitem]"))[..4]
    == ["The Sea", "Pebblestead Island 2", "Loch Willowness 2", "Cinderhaven Island 4"]
  expect generation(tab, 3) == ["Cinderhaven Island 4"]
  expect tab.count(css("[aria-level=\"4\"] .animal-hedgehog")) == 1
  expect tab.texts(css("#tally")) == ["6 islands and 2 lakes"]
  drain_the_lake(tab)
  expect generation(tab, 1).has("Cinderhaven Island 1")
  expect generation(tab, 2) == ["Tealmarch Water 2"] and generation(tab, 3).is_empty()
}

test "picking a place describes it and marks it on the map, until the next move" {
  tab = open_game()
  close_the_bay(tab)
  pick(tab, "Pebblestead Island 2")
  expect tab.texts(css(".details p")) == [
    "Pebblestead Island is an island in the sea.",
    "It has 26 squares and 2 puffins, with room for 2 more.",
  ]
  expect tab.attribute(css(".picked"), "d")?.bytes.count(it => it == 'M') == 2
  drain_the_lake(tab)
  expect tab.count(css(".details, .picked")) == 0
}

test "closing a place's details takes its mark off the map too" {
  tab = open_bay()
  pick(tab, "Loch Willowness 2")
  expect tab.texts(css(".details p")) == [
    "Loch Willowness is a lake on an island.",
    "It has 22 squares and 1 lily frog, with room for 3 more.",
  ]
  expect tab.count(css(".picked")) == 1 and tab.texts(css(".signpost")) == ["Loch Willowness"]
  tab.click("Close the details")
  expect tab.count(css(".details, .picked, .signpost")) == 0
}

test "a branch that's been closed stays closed as the map changes" {
  tab = open_game()
  pick(tab, "Isle of Amberford 1")
  tab.press("left")
  close_the_bay(tab)
  expect generation(tab, 2) == ["Loch Willowness 2"]
}

test "a new voyage's branches are all open" {
  tab = open_game()
  pick(tab, each("The Sea", "Isle of Amberford 1"))
  tab.press("left")
  load(tab, [], seed: 8)
  expect generation(tab, 2).size == 1
}

test "a place that's made after an undo is open, whatever was closed before" {
  tab = open_game()
  close_the_bay(tab)
  pick(tab, "Loch Willowness 2")
  tab.press("left")
  expect generation(tab, 3).is_empty()
  tab.click("Undo")
  close_the_bay(tab)
  expect generation(tab, 3) == ["Cinderhaven Island 4"]
}

// Each row is indented by its level.
fn outline(tab: BrowserTab) -> Text {
  levels = List.filled_by(12, depth => generation(tab, depth))
  rows = tab.texts(css("[role=treeitem]")).map(row => {
    depth = levels.find_where(level => level.has(row)) else panic("a row has no level")
    "  ".repeat(depth) + row
  })

  rows.join("\n")
}

test "the tree goes down eleven generations, and a channel cuts four of them out" {
  tab = open_long_voyage(160)
  expect outline(tab) == """
    The Sea
      Dapplemoor Holm 4
        Lake Dapplestead 8
          Ivyness Garden 16
            Loch Vespervale 32
              Misthaven Eyot 60
                Loch Willowcombe 100
                  Alderhaven Island 160
                    Elderwyn Pool 280
                      Sorrelhaven Cay 360
                        Hazelstead Mere 400
                          Cindervale Eyot 350
        Emberhollow Water 2
      Elderdell Island 1
      Fenbourne Island 1
    """
  expect tab.texts(css("#tally")) == ["8 islands and 6 lakes"]
  for depth, species in Species.all {
    portraits = tab.count(css("[aria-level=\"{depth + 1}\"] .animal-{species.name}"))
    expect portraits == generation(tab, depth).size
  }

  // This far down, the middle of a row is the arrow that closes it.
  tab.click(css("[role=treeitem] .portrait.depth-10"))
  expect tab.texts(css(".details p")) == [
    "Hazelstead Mere is a lake on an island{" in a lake on an island".repeat(4)}.",
    "It has 8 squares and 2 star whales.",
  ]

  play_long_move(tab, 161)
  expect outline(tab) == """
    The Sea
      Misthaven Eyot 4
        Loch Willowcombe 8
          Alderhaven Island 16
            Elderwyn Pool 32
              Sorrelhaven Cay 45
                Hazelstead Mere 50
                  Cindervale Eyot 40
      Dapplemoor Holm 4
        Emberhollow Water 2
      Elderdell Island 1
      Fenbourne Island 1
    """
}

test "the deepest names aren't cut short on a laptop" {
  tab = open_long_voyage(160)
  tab.resize(1280, 800)
  expect not tab.overflows_horizontally(css("[role=treeitem] span"))
}

test "every name fits its own row, at the narrowest of each layout" {
  set_time_limit(120s)
  tab = open_long_voyage(160)
  places = long_voyage.after(160).atlas.places
  for (width, height) in [(320, 700), (800, 700), (1153, 900), (1920, 1000)] {
    tab.resize(width, height)
    expect not tab.overflows_horizontally(css("[role=treeitem] span"))
    for place in places {
      row = tab.bounding_box(css("[role=treeitem]", showing: place.title.name))
      for name in tab.bounding_boxes(css("[role=treeitem] span", text: place.title.name)) {
        expect row.y <= name.y and name.y + name.height <= row.y + row.height
      }
    }
  }
}

test "the column of numbers is headed as wonder" {
  tab = open_game()
  heading = tab.bounding_box(css(".headings span", text: "Wonder"))
  number = tab.bounding_box(css("[role=treeitem] span", text: "2"))
  expect heading.y + heading.height <= number.y
  expect (heading.x + heading.width - number.x - number.width).abs() <= 2.0
}

fn spans(box: BoundingBox, y: F64) -> Bool { box.y <= y <= box.y + box.height }

// Reads the lines back from where they are on the screen.
fn drawn_lines(tab: BrowserTab) -> Text {
  lines = tab.bounding_boxes(css(".family .line"))
  columns = Set.of(lines.map(line => line.x.round().to_int_clamped(0, 9999)).sorted())
  labels = tab.texts(css("[role=treeitem]"))
  var drawn = List<Text>()
  for i, row in tab.bounding_boxes(css("[role=treeitem]")) {
    var marks = ""
    for x in columns {
      here = lines.filter(line => line.x.round() == F64(x))
      from_above = here.count(line => spans(line, row.y + 0.5))
      goes_down = here.any(line => spans(line, row.y + row.height - 0.5))
      marks.add(match (from_above, goes_down) {
        (0, false) => " "
        (0, true) => "┐"
        (_, false) => "└"
        (1, true) => "│"
        (_, true) => "├"
      })
    }

    drawn.push("{marks.trim_end()} {labels[i]}")
  }

  drawn.join("\n")
}

test "a line joins each row to its parent, past the deepest branch" {
  tab = open_long_voyage(160)
  tab.resize(1280, 800)
  expect drawn_lines(tab) == """
    ┐ The Sea
    ├┐ Dapplemoor Holm 4
    │├┐ Lake Dapplestead 8
    ││└┐ Ivyness Garden 16
    ││ └┐ Loch Vespervale 32
    ││  └┐ Misthaven Eyot 60
    ││   └┐ Loch Willowcombe 100
    ││    └┐ Alderhaven Island 160
    ││     └┐ Elderwyn Pool 280
    ││      └┐ Sorrelhaven Cay 360
    ││       └┐ Hazelstead Mere 400
    ││        └ Cindervale Eyot 350
    │└ Emberhollow Water 2
    ├ Elderdell Island 1
    └ Fenbourne Island 1
    """
}

test "the lines follow a move, and a closed branch has none below it" {
  tab = open_game()
  tab.resize(1280, 800)
  pick(tab, "Isle of Amberford 1")
  tab.press("left")
  close_the_bay(tab)
  expect drawn_lines(tab) == """
    ┐ The Sea
    ├┐ Pebblestead Island 2
    │└┐ Loch Willowness 2
    │ └ Cinderhaven Island 4
    ├ Isle of Amberford 2
    ├ Isle of Ivyvale 1
    ├ Fencombe Holm 2
    └ Isle of Larkwyn 2
    """
}
