// Replaces the voyage, once the old one has been kept or the player has agreed to lose it.
import widgets/dialog
import widgets/toasts
import ./aim
import ./archive { Refusal }
import ./course { Course }
import ./game
import ./room { KeptChart }

// Returns false if the player chooses to stay.
pub fn start(seed: Int) -> Bool {
  // They agree to lose just the voyage that they were asked about. Another tab may change it
  // meanwhile.
  var forfeit: Course? = none
  loop {
    refusal = try_to_start(seed, may_lose: forfeit == Course(game.current)) else break
    forfeit = Course(game.current)
    if not await agrees_to_lose(refusal) { return false }
  }

  aim.reset()
  true
}

fn agrees_to_lose(refusal: Refusal) -> Bool {
  await dialog.confirm(
    refusal.reason,
    detail: "If you go on, the map that you've made will be lost.",
    accept: "Go on and lose it",
    decline: "Don't go on",
    is_destructive: true,
  )
}

// If this returns a refusal, nothing has changed.
fn try_to_start(seed: Int, may_lose: Bool) -> Refusal? {
  // A tab that has fallen behind catches up instead.
  if not game.save() { return none }
  is_kept = keep_voyage() catch refusal {
    if not may_lose { return refusal }
    false
  }

  game.start(seed)
  if is_kept {
    toasts.show("Your last map is kept in the chart room.", kind: :success)
  }

  none
}

// Returns false if there's nothing to keep.
fn keep_voyage() -> Bool {
  if game.current.moves.is_empty() { return false }
  archive.keep(KeptChart(game.current, :own(game.fixed_moves)))
  true
}
