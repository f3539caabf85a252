// The voyage that's being played, and what the browser remembers.
import json { Json }
import storage
import extra/undo
import widgets/toasts
import ./course { Course }
import ./records { Records }
import ./voyage { Move, Voyage }
import ./wildlife

const max_undos = 60
const voyage_key = "voyage"
const records_key = "records"

// The map itself is never saved. It's rebuilt by the rules, so no saved text can break them.
// `fixed_moves` is how many of the first moves have been too far back to undo, and so still are.
// `played_on` is the day that it was last played, numbered as its seed is. Older saves have none.
data Saved is Json {
  seed: Int,
  moves: List<Move> = [],
  fixed_moves: Size = 0,
  played_on: Int? = none,
}

var first_seed = todays_seed()

// Once a slot's save has failed, it hears no other tab, and its `change` fails for good if one has
// saved. So these are compared with the storage itself, and then saved with `set`.
live saved = storage.slot(voyage_key, Saved { seed: @first_seed }, on.outside_change: restore())
live records = storage.slot(records_key, Records())
live other_tabs = storage.watch(voyage_key, on.outside_change: if @saved.has_failed { catch_up() })

fn stored<T: Json + Owned>(name: Str) -> T? { json.try_decode<T>(try Storage.get(:local, name)) }

// The voyage that this tab last loaded or managed to save.
var last_known = @saved.value

// `earned` has the sightings and the score of every move that the session has played or replayed.
data Session {
  voyage: Voyage,
  history: undo.History<Voyage>,
  fixed_moves: Size = 0,
  played_on: Int?,
  earned: Records = Records(),
}

var session = replay(@saved.value)
var is_ending_unread = @session.voyage.is_at_finish()

pub live current = @session.voyage
pub live fixed_moves = @session.fixed_moves
pub live played_on = @session.played_on
pub live can_undo = @session.history.can_undo()
pub live can_redo = @session.history.can_redo()
pub live deepest_seen = @records.value.deepest
pub live best_score = @records.value.best_score
pub live shows_ending = @is_ending_unread and @current.is_at_finish()

// Everyone gets the same deal on the same date.
pub fn todays_seed() -> Int {
  (Clock.now() + 1m * Window.utc_offset_minutes()).ms().floor_div(24h.ms())
}

fn Session.advance(edit self, move: Move) -> Bool {
  if not @voyage.play(move) { return false }
  @earned.note(@voyage)
  true
}

fn Session.play(edit self, move: Move) -> Bool {
  before = copy @voyage
  if not @advance(move) { return false }
  @history.record(before)
  @fixed_moves = max(@fixed_moves, @voyage.moves.size - max_undos)
  true
}

fn Session.step_back(edit self) -> Bool { @history.undo(edit @voyage) }
fn Session.step_forward(edit self) -> Bool { @history.redo(edit @voyage) }

fn Session.to_saved(self) -> Saved {
  Saved {
    seed: @voyage.seed,
    moves: @voyage.moves,
    fixed_moves: @fixed_moves,
    played_on: @played_on,
  }
}

fn replay(from: Saved) -> Session {
  var replayed = Session {
    voyage: Voyage(from.seed),
    history: undo.History<Voyage>.new(max_undos),
    played_on: from.played_on,
  }

  for i, move in from.moves {
    // A move that can't be undone needs no copy of the voyage before it.
    is_fixed = i < from.fixed_moves
    fits = if is_fixed { replayed.advance(move) } else { replayed.play(move) }
    if not fits { break }
    if is_fixed { replayed.fixed_moves = i + 1 }
  }

  replayed
}

fn restore() {
  @last_known = @saved.value
  @session = replay(@saved.value)
  update_records()
  @is_ending_unread = @current.is_at_finish()
}

// The records are saved apart from the voyage, so they may have been lost while it was kept.
task mend_records { update_records() }

// What couldn't be saved gets a last try, in case the browser will save it by now.
task save_on_leaving {
  loop {
    await Window.wait_for(["pagehide"])
    if @saved.has_failed { save() }
    update_records()
  }
}

// Takes up the saved voyage if it has moves and this tab hasn't seen it, and returns whether it
// did.
fn catch_up() -> ignorable Bool {
  newest = stored<Saved>(voyage_key) else return false
  if newest == @last_known or newest.moves.is_empty() { return false }

  // If unsaved moves give way, the message waits to be read, since the player may be in the other
  // tab.
  duration = if @saved.has_failed { 0s } else { 5s }
  toasts.show("Another tab had played on, so this one has caught up instead.", duration: duration)
  @saved.set(newest)
  restore()
  true
}

// Moves that this tab hasn't heard of are never saved over. It takes up that voyage instead, and
// returns false.
pub fn save() -> ignorable Bool {
  if catch_up() { return false }
  @saved.set(@session.to_saved())
  if not @saved.has_failed { @last_known = @saved.value }
  true
}

// Saving alone isn't playing, since that's also how a tab finds out that it's behind.
fn save_as_played() -> ignorable Bool {
  @session.played_on = todays_seed()
  save()
}

pub fn play(move: Move) {
  if not @session.play(move) or not save_as_played() { return }
  announce_sightings()
  update_records()
  @is_ending_unread = @current.is_at_finish()
}

fn announce_sightings() {
  depth = @current.atlas.deepest().depth
  for level in @deepest_seen + 1..=depth {
    toasts.show("New in your field guide: the {wildlife.species_at(level).label}.", kind: :success)
  }
}

// This saves only if there's something new, so a tab that's just looking on seldom writes.
fn update_records() {
  var noted = copy @records.value
  noted.add(@session.earned)
  if noted == @records.value and not @records.has_failed { return }
  if stored<Records>(records_key) is some(newest) { noted.add(newest) }
  @records.set(noted)
}

pub fn undo_move() {
  if @session.step_back() { save_as_played() }
}

pub fn redo_move() {
  if @session.step_forward() { save_as_played() }
}

pub fn start(seed: Int) {
  @session = replay(Saved { seed })
  save_as_played()
}

// Returns false if the browser won't save it. If it had to be saved, the old voyage then stays.
pub fn resume(charted: Course, fixed: Size, must_be_saved: Bool) -> Bool {
  resumed = replay(Saved { seed: charted.seed, moves: charted.unpacked(), fixed_moves: fixed })
  before = replace(edit @session, resumed)
  is_saved = save_as_played() and not @saved.has_failed
  if must_be_saved and not is_saved {
    @session = before
    save()
    return false
  }

  update_records()
  @is_ending_unread = @current.is_at_finish()
  is_saved
}

pub fn dismiss_ending() { @is_ending_unread = false }
