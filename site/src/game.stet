// The voyage that's being played, and what the browser remembers.
import json { Json }
import storage
import widgets/toasts
import ./calendar
import ./course { Course }
import ./records { Records }
import ./session { Saved, Session }
import ./voyage { Move }
import ./wildlife

const voyage_key = "voyage"
const records_key = "records"

var first_seed = calendar.today()

// Once a slot's save has failed, it hears no other tab, and its `change` fails for good if one has
// saved. So these are compared with the storage itself, and then saved with `set`.
live saved = storage.slot(voyage_key, Saved { seed: @first_seed }, on.outside_change: restore())
live records = storage.slot(records_key, Records())
live other_tabs = storage.watch(voyage_key, on.outside_change: if @saved.has_failed { catch_up() })

fn stored<T: Json + Owned>(name: Str) -> T? { json.try_decode<T>(try Storage.get(:local, name)) }

// The voyage that this tab last loaded or managed to save.
var last_known = @saved.value

var session = Session(@saved.value)

pub live current = @session.voyage
pub live fixed_moves = @session.fixed_moves
pub live played_on = @session.played_on
pub live can_undo = @session.history.can_undo()
pub live can_redo = @session.history.can_redo()
pub live deepest_seen = @records.value.deepest
pub live best_score = @records.value.best_score
pub live shows_result = @session.shows_result()

fn restore() {
  @last_known = @saved.value
  @session = Session(@saved.value)
  update_records()
}

// The records are saved apart from the voyage, so they may have been lost while it was kept.
task mend_records { update_records() }

// What couldn't be saved gets a last try, in case the browser will save it by now.
task save_on_leaving {
  loop {
    await Window.wait_for(["pagehide"])
    if @saved.has_failed { save() }
    update_records()
  }
}

// Takes up the saved voyage if it has moves and this tab hasn't seen it, and returns whether it
// did.
fn catch_up() -> ignorable Bool {
  newest = stored<Saved>(voyage_key) else return false
  if newest == @last_known or newest.moves.is_empty() { return false }

  // If unsaved moves give way, the message waits to be read, since the player may be in the other
  // tab.
  duration = if @saved.has_failed { 0s } else { 5s }
  toasts.show("Another tab had played on, so this one has caught up instead.", duration: duration)
  @saved.set(newest)
  restore()
  true
}

// Moves that this tab hasn't heard of are never saved over. It takes up that voyage instead, and
// returns false.
pub fn save() -> ignorable Bool {
  if catch_up() { return false }
  @saved.set(@session.to_saved())
  if not @saved.has_failed { @last_known = @saved.value }
  true
}

// Saving alone isn't playing, since that's also how a tab finds out that it's behind.
fn save_as_played() -> ignorable Bool {
  @session.played_on = calendar.today()
  save()
}

pub fn play(move: Move) {
  if not @session.play(move) or not save_as_played() { return }
  announce_sightings()
  update_records()
}

fn announce_sightings() {
  depth = @current.atlas.deepest().depth
  for level in @deepest_seen + 1..=depth {
    toasts.show("New in your field guide: the {wildlife.species_at(level).label}.", kind: :success)
  }
}

// This saves only if there's something new, so a tab that's just looking on seldom writes.
fn update_records() {
  var noted = copy @records.value
  noted.add(@session.earned)
  if noted == @records.value and not @records.has_failed { return }
  if stored<Records>(records_key) is some(newest) { noted.add(newest) }
  @records.set(noted)
}

pub fn undo_move() {
  if @session.step_back() { save_as_played() }
}

pub fn redo_move() {
  if @session.step_forward() { save_as_played() }
}

pub fn start(seed: Int) {
  @session = Session(Saved { seed })
  save_as_played()
}

// Returns false if the browser won't save it. If it had to be saved, the old voyage then stays.
pub fn resume(charted: Course, fixed: Size, must_be_saved: Bool) -> Bool {
  resumed = Session(Saved { seed: charted.seed, moves: charted.unpacked(), fixed_moves: fixed })
  before = replace(edit @session, resumed)
  is_saved = save_as_played() and not @saved.has_failed
  if must_be_saved and not is_saved {
    @session = before
    save()
    return false
  }

  update_records()
  is_saved
}

pub fn dismiss_result() { @session.dismiss_result() }
