// Opens the page on a known voyage.
import clock { FakeClock }
import json
import test_tabs { BrowserTab, open_blank_tab, open_tab }
import ../cluster { Pose }
import ../course { Course }
import ../link
import ../long_voyage
import ../voyage { Move }

// Saves a voyage as another tab would. It has no day of play, as an old save hasn't.
pub fn load(tab: BrowserTab, moves: [Move], seed: Int = 0) {
  tab.store(:local, "voyage", "\{\"seed\":{seed},\"moves\":{json.encode(moves)}}")
}

// This is the deal for seed 0, whose first hand is a mesa, a strait and a cove.
pub fn open_game(moves: [Move] = []) -> BrowserTab {
  tab = open_tab("/")
  load(tab, moves)
  tab
}

// On that deal, the mesa closes the gap at the bottom of the middle island.
pub const bay_move = Move { slot: 0, pose: Pose {}, column: 11, row: 14 }

pub fn open_bay() -> BrowserTab { open_game([bay_move]) }

// This is another deal, which goes all the way down.
pub fn open_long_voyage(move_count: Size) -> BrowserTab {
  (tab, saved) = (open_tab("/"), long_voyage.recording())
  load(tab, saved.moves[..move_count], seed: saved.seed)
  tab
}

// The long voyage, on a touch screen of this size.
pub fn open_by_touch(move_count: Size, width: Int, height: Int) -> BrowserTab {
  (tab, saved) = (open_blank_tab(), long_voyage.recording())
  tab.add_touch_screen()
  tab.resize(width, height)
  load(tab, saved.moves[..move_count], seed: saved.seed)
  tab.visit("/")
  tab
}

// It's 09:00 UTC on 3 January 2027, the day of the long voyage's deal.
pub fn long_voyage_clock() -> FakeClock { FakeClock { ms: 1_798_966_800_000 } }

pub fn address_of(charted: Course) -> Text { "/#{link.encode(charted) else ""}" }
pub fn long_address(move_count: Size) -> Text { address_of(Course(long_voyage.after(move_count))) }
