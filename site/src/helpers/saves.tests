// Reads and writes the browser's storage, behind the page's back.
import json
import test_tabs { BrowserTab, css }
import ../long_voyage { Recording }
import ../room { KeptChart, Room }
import ../voyage { Voyage }
import ./voyages { bay_move }

pub fn saved_voyage(tab: BrowserTab) -> Recording {
  json.decode<Recording>(tab.stored(:local, "voyage") else "")
}

pub fn saved_room(tab: BrowserTab) -> Room { Room(tab.stored(:local, "charts") else "") }

// Each saved chart's seed and its number of moves.
pub fn saved_charts(tab: BrowserTab) -> List<(Int, Int)> {
  saved_room(tab).charts.map(it => (it.course.seed, it.course.moves.size))
}

pub fn all_that_is_saved(tab: BrowserTab) -> List<Text?> {
  tab.stored_keys(:local).map(name => tab.stored(:local, name))
}

// Another tab saves this voyage, and this one doesn't hear of that.
pub fn save_unheard(tab: BrowserTab, missed: Recording) {
  tab.store(:local, "voyage", json.encode(missed), is_heard: false)
}

// Fills the room with the player's own charts of one move. The latest is on seed 1, and the oldest
// on 30.
pub fn fill_room(tab: BrowserTab) {
  var full = Room()
  for seed in reverse 1..=30 {
    var played = Voyage(seed)
    expect played.play(bay_move) and full.keep(KeptChart(played, :own(0)))
  }

  tab.store(:local, "charts", full.to_saved())
}

// The storage is full for just these steps, and then the notice is dismissed.
pub fn fail_to_save(tab: BrowserTab, steps: fn()) {
  tab.set_storage_full(true)
  steps()
  expect tab.has_text(css(".notices"), "couldn't be saved")
  tab.click(css(".notices button"))
  tab.set_storage_full(false)
}
