// Works the chart room and a viewed chart.
import test_tabs { BrowserTab, css }

pub const bay_card = "1 January 1970 | 1 move, depth 3 | 17 wonder"
pub const long_card = "3 January 2027 | 160 moves, depth 11 | 1,774 wonder | 208 after move 40"
pub const finished_card = "3 January 2027 | 40 moves, depth 7 | 208 wonder | 208 after move 40"

// What the open chart room says of each chart.
pub fn cards(tab: BrowserTab) -> List<Text> {
  List.filled_by(
    tab.count(css(".kept")),
    i => tab.texts(css(".kept:nth-child({i + 1}) .facts > *")).join(" | "),
  )
}

// Opens the chart room, reads it and closes it.
pub fn room_listing(tab: BrowserTab) -> List<Text> {
  tab.click("Chart room")
  listing = cards(tab)
  tab.click("Close the chart room")
  listing
}

// The room has to be open, and its charts are counted from 1.
pub fn press_on_card(tab: BrowserTab, number: Int, button: Str) {
  tab.click(css(".kept:nth-child({number}) button", text: button))
}

pub fn resume_chart(tab: BrowserTab, number: Int) {
  tab.click("Chart room")
  press_on_card(tab, number, "Resume")
}

pub fn go_to_move(tab: BrowserTab, number: Int) {
  tab.type("Go to move", "{number}")
  tab.press("enter")
}
