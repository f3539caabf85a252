// A voyage with its undo and redo, and the form in which it's saved.
import json { Json }
import extra/undo
import ./records { Records }
import ./voyage { Move, Voyage }

const max_undos = 60

// The map itself is never saved. It's rebuilt by the rules, so no saved text can break them.
// `fixed_moves` is how many of the first moves have been too far back to undo, and so still are.
// `played_on` is the day that it was last played, numbered as its seed is. Older saves have none.
pub data Saved is Json {
  seed: Int,
  moves: List<Move> = [],
  fixed_moves: Size = 0,
  played_on: Int? = none,
}

// `earned` has the sightings and the score of every move that the session has played or loaded.
pub type Session {
  pub readonly voyage: Voyage,
  pub readonly history: undo.History<Voyage>,
  pub readonly fixed_moves: Size = 0,
  pub played_on: Int?,
  pub readonly earned: Records = Records(),
  is_result_unread: Bool = false,
}

// This makes the saved moves again, up to the first impossible one.
pub fn Session.new(saved: Saved) -> Session {
  var loaded = Session {
    voyage: Voyage(saved.seed),
    history: undo.History<Voyage>.new(max_undos),
    played_on: saved.played_on,
  }

  for i, move in saved.moves {
    // A move that can't be undone needs no copy of the voyage before it.
    is_fixed = i < saved.fixed_moves
    fits = if is_fixed { loaded.advance(move) } else { loaded.play(move) }
    if not fits { break }
    if is_fixed { loaded.fixed_moves = i + 1 }
  }

  loaded
}

pub fn Session.to_saved(self) -> Saved {
  Saved {
    seed: @voyage.seed,
    moves: @voyage.moves,
    fixed_moves: @fixed_moves,
    played_on: @played_on,
  }
}

// Every move that's played or loaded comes through here. Undo and redo don't, so they pass through
// the finish without bringing up the result.
fn Session.advance(edit self, move: Move) -> Bool {
  if not @voyage.play(move) { return false }
  @earned.note(@voyage)
  @is_result_unread = @voyage.is_at_finish()
  true
}

// Returns false if the cluster doesn't fit on the map there.
pub fn Session.play(edit self, move: Move) -> Bool {
  before = copy @voyage
  if not @advance(move) { return false }
  @history.record(before)
  @fixed_moves = max(@fixed_moves, @voyage.moves.size - max_undos)
  true
}

pub fn Session.step_back(edit self) -> Bool { @history.undo(edit @voyage) }
pub fn Session.step_forward(edit self) -> Bool { @history.redo(edit @voyage) }

pub fn Session.shows_result(self) -> Bool { @is_result_unread and @voyage.is_at_finish() }
pub fn Session.dismiss_result(edit self) { @is_result_unread = false }
