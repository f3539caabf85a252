// The chart room as the browser remembers it. This isn't a storage.slot, since a slot holds on to a
// change that it couldn't save, and here a change is either saved or not made.
import storage
import ./course { Course }
import ./room { KeptChart, Room }

const storage_key = "charts"

pub table Refusal | reason: Str {
  full            | "The chart room is full."
  unsaved         | "The map couldn't be kept, because this browser won't save it."
}

// It isn't read until it's needed, so that a full room doesn't slow loading.
pub var shelved = Room()

live other_tabs = storage.watch(storage_key, on.outside_change: refresh())

// Every change begins with this, since a tab may have missed another's.
pub fn refresh() { @shelved = Room(Storage.get(:local, storage_key) else "") }

fn save(take changed: Room) -> Bool {
  // The voyage and the records are saved under other keys.
  claim before Storage.set(_, name, _) { name == "charts" }

  if changed == @shelved { return true }
  if not Storage.set(:local, storage_key, changed.to_saved()) { return false }
  @shelved = changed
  true
}

pub fn keep(chart: KeptChart, is_swap: Bool = false) {
  refresh()
  var changed = copy @shelved
  if not changed.keep(chart, is_swap) { fail Refusal.full }
  if not save(changed) { fail Refusal.unsaved }
}

// Returns false if the browser won't save, and then the chart is still there.
pub fn remove(unwanted: Course) -> Bool {
  refresh()
  var changed = copy @shelved
  changed.remove(unwanted)
  save(changed)
}

// Takes back a swap that couldn't be finished. If even that can't be saved, the room has a chart
// too many, and has lost none.
pub fn go_back_to(before: Room) { _ = save(before) }
