// Replaces the voyage, once the old one has been kept or the player has agreed to lose it.
import widgets/dialog
import widgets/toasts
import ./aim
import ./archive { Refusal }
import ./calendar
import ./course { Course }
import ./daily
import ./deck
import ./game
import ./room { KeptChart }
import ./viewing
import ./voyage { Voyage }

pub type Heading = deal(seed: Int) | resumed(Course)

// Returns false if the player chooses to stay.
pub fn set_out(heading: Heading) -> Bool {
  // They agree to lose just the voyage that they were asked about. Another tab may change it
  // meanwhile.
  var forfeit: Course? = none
  loop {
    refusal = attempt(heading, may_lose: forfeit == Course(game.current)) else break
    forfeit = Course(game.current)
    if not await agrees_to_lose(refusal) { return false }
  }

  aim.reset()
  viewing.close()
  true
}

// The tasks of imported files run first, so by now any link has been followed, and the old voyage's
// sightings and score are in the records.
task begin_the_day {
  // Viewing someone else's chart never changes the voyage.
  if viewing.is_open { return }
  today = calendar.today()
  if daily.gives_way(game.current, game.played_on, today) { start_unasked(today) }
}

fn start_unasked(today: Int) {
  claim never uses dialog.confirm

  // A tab that has fallen behind catches up instead.
  if game.sync() is :caught_up { return }
  start(today, may_lose: false) catch refusal {
    toasts.show("Today's deal wasn't started. {refusal.reason}", kind: :warning, duration: 10s)
    return
  }

  if game.current.seed == today { toasts.show("Here's today's deal.") }
}

// This names the voyage, since the map that's showing may be a chart.
fn agrees_to_lose(refusal: Refusal) -> Bool {
  moves = game.current.moves.size.with_noun("move", "moves")
  await dialog.confirm(
    refusal.reason,
    detail: "If you go on, you'll lose your own voyage: {deck.name_of(game.current.seed)}, with {moves}.",
    accept: "Go on and lose it",
    decline: "Don't go on",
    is_destructive: true,
  )
}

// If this returns a refusal, nothing has changed.
fn attempt(heading: Heading, may_lose: Bool) -> Refusal? {
  // A tab that has fallen behind catches up instead.
  if game.sync() is :caught_up { return none }
  match heading {
    :deal(seed) => start(seed, may_lose)
    :resumed(wanted) => resume(wanted, may_lose)
  } catch refusal {
    return refusal
  }

  none
}

fn start(seed: Int, may_lose: Bool) {
  is_kept = keep_voyage(game.current, may_lose)
  game.start(seed)
  if is_kept { announce_keeping() }
}

// The chart stays in the room until it's been saved as the voyage, so that both are always saved
// somewhere.
fn resume(wanted: Course, may_lose: Bool) {
  archive.refresh()
  before = copy archive.shelved
  some(:own(fixed_moves)) = before.find(wanted)?.source else {
    toasts.show("That chart is no longer in the chart room.")
    return
  }

  is_kept = wanted != Course(game.current) and keep_voyage(game.current, may_lose, is_swap: true)
  must_be_saved = is_kept and not may_lose
  if game.resume(wanted, fixed_moves, must_be_saved) {
    _ = archive.remove(wanted)
    if is_kept { announce_keeping() }
  } else {
    archive.go_back_to(before)
    if must_be_saved { fail Refusal.unsaved }
  }
}

// Returns false if there's nothing to keep, or if it can't be kept and may be lost.
fn keep_voyage(played: Voyage, may_lose: Bool, is_swap: Bool = false) -> Bool {
  claim if succeeds {
    played.moves.is_empty() or may_lose or archive.save returned true
  }

  if played.moves.is_empty() { return false }
  archive.keep(KeptChart(played, :own(game.fixed_moves)), is_swap) catch refusal {
    if may_lose { return false }
    fail refusal
  }

  true
}

fn announce_keeping() {
  toasts.show("Your last map is kept in the chart room.", kind: :success)
}
