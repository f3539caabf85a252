// Reads back what the page shows, and names the messages that tests look for.
import test_tabs { BrowserTab, css }

pub const caught_up = "Another tab had played on, so this one has caught up instead."
pub const banner = "You're viewing a chart. This isn't your voyage."
pub const room_is_full = "The chart room is full."
pub const not_kept = "The map couldn't be kept, because this browser won't save it."

// The wonder, the depth and the moves left.
pub fn figures(tab: BrowserTab) -> Text { tab.texts(css(".figures dd")).join(" ") }

pub fn lookout(tab: BrowserTab) -> Text { tab.texts(css("#lookout")).join("") }

// The figures, the tree, the log, and the map's names, animals and shores.
pub fn shown_map(tab: BrowserTab) -> List<Text> {
  drawn = List.filled_by(12, depth => "{tab.count(css(".map .depth-{depth} .animal"))}")
  shores = List.filled_by(
    tab.count(css(".map .shore")),
    i => tab.attribute(css(".map .shore:nth-of-type({i + 1}) .ground"), "d") else "",
  )
  tab.texts(css(".figures dd, #deal, [role=treeitem], .log p, .life text")) + drawn + shores
}
