import test_tabs { BrowserTab, css }
import ./helpers/playing { lay }
import ./helpers/voyages { open_game }

with test_tabs

// Reads a card's diagram back as a sketch, three squares each way.
fn card(tab: BrowserTab, number: Int) -> Text {
  rows = [0, 10, 20].map(y => [0, 10, 20].map(x => {
    tile = ".hand button:nth-child({number}) [x=\"{x}\"][y=\"{y}\"]"
    if tab.count(css("{tile}.tile-land")) == 1 { return "#" }
    if tab.count(css("{tile}.tile-water")) == 1 { "~" } else { "." }
  }))

  rows.map(row => row.join("")).join(" ")
}

test "only the held card turns, and the one that replaces it comes upright" {
  tab = open_game()
  tab.click("Turn")
  expect card(tab, 1) == ".## ~## .##" and card(tab, 3) == "### #~~ ..."
  lay(tab, 1, 11, 18)
  expect tab.is_visible("Cluster 1: Dunes") and card(tab, 1) == "#.. ~#. .~#"
}

test "a new voyage starts with the first card in hand" {
  tab = open_game()
  tab.click("Cluster 3: Cove")
  expect tab.texts(css(".hand [aria-pressed=true]")) == ["Cove"]
  tab.click("New voyage")
  tab.click("Today's deal")
  expect tab.attribute(css(".hand button:first-child"), "aria-pressed") == "true"
}
