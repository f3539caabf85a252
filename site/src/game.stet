// The voyage that's being played. Each step here changes the session, and then saves it.
import ./calendar
import ./course { Course }
import ./record_book
import ./saving { Sync }
import ./session { Saved, Session }
import ./voyage { Move }

var session = Session(saving.last_known)

pub live current = @session.voyage
pub live fixed_moves = @session.fixed_moves
pub live played_on = @session.played_on
pub live can_undo = @session.history.can_undo()
pub live can_redo = @session.history.can_redo()
pub live shows_result = @session.shows_result()

// This is for a voyage that another tab has saved.
pub fn take_up(saved: Saved) {
  @session = Session(saved)
  update_records()
}

// Saves the voyage, or catches up if another tab has played on. That alone isn't playing.
pub fn sync() -> ignorable Sync { saving.sync(@session.to_saved()) }

fn sync_as_played() -> ignorable Sync {
  @session.played_on = calendar.today()
  sync()
}

fn update_records() { record_book.add(@session.earned) }

// The records are saved apart from the voyage, so they may have been lost while it was kept.
task mend_records { update_records() }

// What couldn't be saved gets a last try, in case the browser will save it by now.
task save_on_leaving {
  loop {
    await Window.wait_for(["pagehide"])
    if saving.has_failed { sync() }
    update_records()
  }
}

pub fn play(move: Move) {
  if not @session.play(move) or sync_as_played() is :caught_up { return }
  record_book.announce_sightings(@current.atlas.deepest().depth)
  update_records()
}

pub fn undo_move() {
  if @session.step_back() { sync_as_played() }
}

pub fn redo_move() {
  if @session.step_forward() { sync_as_played() }
}

pub fn dismiss_result() { @session.dismiss_result() }

pub fn start(seed: Int) {
  @session = Session(Saved { seed })
  sync_as_played()
}

// Returns false if the browser won't save it, though it's then the voyage all the same.
pub fn resume(charted: Course, fixed: Size) -> Bool {
  @session = session_of(charted, fixed)
  is_saved = sync_as_played() is :saved
  update_records()
  is_saved
}

// Returns false if the browser won't save it, and then the old voyage stays, with its redo.
pub fn resume_if_saved(charted: Course, fixed: Size) -> Bool {
  before = replace(edit @session, session_of(charted, fixed))
  if sync_as_played() is :saved {
    update_records()
    return true
  }

  @session = before
  sync()
  false
}

fn session_of(charted: Course, fixed: Size) -> Session {
  Session(Saved { seed: charted.seed, moves: charted.unpacked(), fixed_moves: fixed })
}
