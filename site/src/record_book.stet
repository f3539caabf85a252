// The sightings and the best score, as the browser remembers them.
import storage
import widgets/toasts
import ./nesting { Depth }
import ./records { Records }
import ./saving
import ./wildlife

const storage_key = "records"

live slot = storage.slot(storage_key, Records())

pub live deepest_seen = @slot.value.deepest
pub live best_score = @slot.value.best_score

// This saves only if there's something new, so a tab that's just looking on seldom writes.
pub fn add(earned: Records) {
  var noted = copy @slot.value
  noted.add(earned)
  if noted == @slot.value and not @slot.has_failed { return }
  if saving.read_afresh<Records>(storage_key) is some(newest) { noted.add(newest) }
  @slot.set(noted)
}

// Tells of each animal down to this depth that isn't in the book yet.
pub fn announce_sightings(depth: Depth) {
  for level in @deepest_seen + 1..=depth {
    toasts.show("New in your field guide: the {wildlife.species_at(level).label}.", kind: :success)
  }
}
