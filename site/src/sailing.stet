// Replaces the voyage, once the old one has been kept or the player has agreed to lose it.
//
// No map is lost, because `keep_voyage` comes before the voyage is replaced, and fails unless the
// voyage is safe or there's consent. Only `set_out` gives consent, and only after a yes. The claims
// that hold the whole page to this are at the top of app.stet, where such claims have to be.
import widgets/dialog
import widgets/toasts
import ./aim
import ./archive { Refusal }
import ./calendar
import ./course { Course }
import ./daily
import ./deck
import ./game
import ./room { KeptChart }
import ./viewing
import ./voyage { Voyage }

pub type Heading = deal(seed: Int) | resumed(Course)

// Whether the player has agreed to lose the voyage, if it can't be kept.
pub type Consent = withheld | given

// What became of the voyage that was replaced.
type Fate = nothing_to_keep | kept | given_up

type Outcome =
  | sailed(Fate)
  | caught_up         // This tab had missed some moves, and has taken those up instead.
  | chart_gone        // Another tab has taken the chart out of the room.
  | refused(Refusal)  // The voyage would have been lost, so nothing has changed.

// Returns false if the player chooses to stay.
pub fn set_out(heading: Heading) -> Bool {
  var outcome = attempt(heading, :withheld)
  while outcome is :refused(refusal) {
    asked_about = Course(game.current)
    if not await agrees_to_lose(refusal) { return false }

    // They agree to lose just the voyage that they were asked about. Another tab may have changed
    // it meanwhile.
    outcome = attempt(heading, if Course(game.current) == asked_about { :given } else { :withheld })
  }

  announce(outcome)
  aim.reset()
  viewing.close()
  true
}

// The tasks of imported files run first, so by now any link has been followed, and the old voyage's
// sightings and score are in the records.
task begin_the_day {
  // Viewing someone else's chart never changes the voyage.
  if viewing.is_open { return }
  today = calendar.today()
  if daily.gives_way(game.current, game.played_on, today) { start_unasked(today) }
}

fn start_unasked(today: Int) {
  claim never uses dialog.confirm
  claim game.resume never called and game.resume_if_saved never called

  outcome = attempt(:deal(today), :withheld)
  announce(outcome)
  match outcome {
    :sailed(_) => toasts.show("Here's today's deal.")
    :refused(refusal) =>
      toasts.show("Today's deal wasn't started. {refusal.reason}", kind: :warning, duration: 10s)
    :caught_up | :chart_gone => {}
  }
}

fn attempt(heading: Heading, consent: Consent) -> Outcome {
  // The voyage that's kept or given up has to be the one that all of the tabs share.
  if game.sync() is :caught_up { return :caught_up }
  match heading {
    :deal(seed) => start(seed, consent)
    :resumed(wanted) => resume(wanted, consent)
  } catch refusal {
    :refused(refusal)
  }
}

fn start(seed: Int, consent: Consent) -> Outcome {
  fate = keep_voyage(game.current, :deal(seed), consent)
  game.start(seed)
  :sailed(fate)
}

// The chart stays in the room until it's been saved as the voyage, so that both are always saved
// somewhere. If that save is refused, the room goes back to how it was, without the old voyage.
fn resume(wanted: Course, consent: Consent) -> Outcome {
  archive.refresh()
  before = copy archive.shelved
  some(:own(fixed_moves)) = before.find(wanted)?.source else return :chart_gone
  fate = if wanted == Course(game.current) {
    Fate.nothing_to_keep
  } else {
    keep_voyage(game.current, :resumed(wanted), consent)
  }

  if fate is :kept and consent is :withheld {
    if not game.resume_if_saved(wanted, fixed_moves) {
      archive.go_back_to(before)
      fail Refusal.unsaved
    }
  } else if not game.resume(wanted, fixed_moves) {
    archive.go_back_to(before)
    return :sailed(if fate is :kept { :given_up } else { fate })
  }

  _ = archive.remove(wanted)
  :sailed(fate)
}

// Fails if the voyage can't be kept and there's no consent to lose it.
fn keep_voyage(played: Voyage, heading: Heading, consent: Consent) -> Fate {
  claim if succeeds {
    match result {
      :nothing_to_keep => played.moves.is_empty()
      :kept => archive.save returned true
      :given_up => consent is :given
    }
  }

  if played.moves.is_empty() { return :nothing_to_keep }
  chart = KeptChart(played, :own(game.fixed_moves))
  archive.keep(chart, is_swap: heading is :resumed(_)) catch refusal {
    if consent is :given { return :given_up }
    fail refusal
  }

  :kept
}

// This names the voyage, since the map that's showing may be a chart.
fn agrees_to_lose(refusal: Refusal) -> Bool {
  moves = game.current.moves.size.with_noun("move", "moves")
  await dialog.confirm(
    refusal.reason,
    detail: "If you go on, you'll lose your own voyage: {deck.name_of(game.current.seed)}, with {moves}.",
    accept: "Go on and lose it",
    decline: "Don't go on",
    is_destructive: true,
  )
}

// Catching up has its own message, and the caller deals with a refusal.
fn announce(outcome: Outcome) {
  match outcome {
    :sailed(:kept) => toasts.show("Your last map is kept in the chart room.", kind: :success)
    :chart_gone => toasts.show("That chart is no longer in the chart room.")
    :sailed(_) | :caught_up | :refused(_) => {}
  }
}
