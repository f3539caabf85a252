// The browser's copy of the voyage, which all of its tabs share. When another tab changes it, this
// has game.stet take it up.
import json { Json }
import storage
import widgets/toasts
import ./calendar
import ./game
import ./session { Saved }

const storage_key = "voyage"

// What came of bringing a tab and the browser's copy into step.
pub type Sync =
  | saved      // The browser has this tab's voyage.
  | refused    // The browser wouldn't save it, and the page has said so.
  | caught_up  // The browser had moves that this tab had missed, and it has taken those up.

var first_seed = calendar.today()

// The slot does the writing, and shows the notice of a failed save. After one, it holds on to what
// it couldn't save and hears no other tab, so `other_tabs` listens in its place.
live slot = storage.slot(storage_key, Saved { seed: @first_seed }, on.outside_change: load())
live other_tabs = storage.watch(storage_key, on.outside_change: if @has_failed { catch_up() })

// The voyage that this tab last loaded or managed to save. If the browser has any other, then
// another tab put it there.
pub var last_known = @slot.value
pub live has_failed = @slot.has_failed

// Saves the tab's voyage, unless that would erase moves that it hasn't heard of.
pub fn sync(played: Saved) -> Sync {
  if catch_up() { return :caught_up }
  @slot.set(played)
  if @has_failed { return :refused }
  @last_known = @slot.value
  :saved
}

// Returns whether there were any moves to catch up with.
fn catch_up() -> ignorable Bool {
  newest = read_afresh<Saved>(storage_key) else return false
  if newest == @last_known or newest.moves.is_empty() { return false }

  // If unsaved moves give way, the message waits to be read, since the player may be in the other
  // tab.
  duration = if @has_failed { 0s } else { 5s }
  toasts.show("Another tab had played on, so this one has caught up instead.", duration: duration)
  @slot.set(newest)
  load()
  true
}

fn load() {
  @last_known = @slot.value
  game.take_up(@last_known)
}

// A slot may have missed another tab's save, and once its own has failed, its `change` then fails
// for good. So what's about to be saved is compared with this, and then saved with `set`.
pub fn read_afresh<T: Json + Owned>(name: Str) -> T? {
  json.try_decode<T>(try Storage.get(:local, name))
}
