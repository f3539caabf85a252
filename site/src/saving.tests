// Tabs that share a voyage: first those that fall behind, and then those that fail to save.
import json
import test_tabs { BrowserTab, css, open_tab, wait }
import ./cluster { Pose }
import ./grid
import ./long_voyage { Recording }
import ./records { Records }
import ./voyage { Move, Voyage }
import ./helpers/playing { ask_for, close_the_bay, drain_the_lake, lay, play_long_move }
import ./helpers/reading { caught_up, figures, shown_map }
import ./helpers/saves { fail_to_save, save_unheard, saved_room, saved_voyage }
import ./helpers/voyages { bay_move, open_bay, open_game, open_long_voyage }

with test_tabs

test "two tabs take turns at one voyage" {
  first = open_game()
  second = open_tab("/")
  close_the_bay(first)
  drain_the_lake(second)
  expect figures(first) == "15 2 38"
  first.click("Undo")
  expect figures(second) == "17 3 39"
}

test "Undo in a tab that has fallen behind doesn't erase the moves that it missed" {
  tab = open_long_voyage(3)
  save_unheard(tab, long_voyage.recording())
  tab.click("Undo")
  tab.reload()
  expect figures(tab) == "203 7 ∞"
}

type Step = lay | undo | redo | sail

test "whatever a tab does after missing some moves, it keeps them and catches up" {
  set_time_limit(120s)
  step = each(Step.all)
  tab = open_long_voyage(3)
  tab.click("Undo")

  // What it missed is more of the same voyage, or a shorter one from another deal.
  (missed, shown) = each(
    (long_voyage.recording_to(39), "209 7 1"),
    (Recording { seed: 0, moves: [bay_move] }, "17 3 39"),
  )
  save_unheard(tab, missed)
  match step {
    :lay => lay(tab, 1, 11, 11)
    :undo => tab.click("Undo")
    :redo => tab.click("Redo")
    :sail => ask_for(tab, "Random deal")
  }

  expect saved_voyage(tab) == missed
  expect figures(tab) == shown
  expect tab.is_visible(caught_up)
}

test "if no save had failed, the message that a tab has caught up goes by itself" {
  set_time_limit(120s)
  tab = open_long_voyage(3)
  save_unheard(tab, long_voyage.recording_to(39))
  tab.click("Undo")
  expect figures(tab) == "209 7 1" and tab.is_visible(caught_up)
  wait(10s)
  expect not tab.is_visible(caught_up)
}

// A failed save is over once the browser will save again, whatever has happened meanwhile.

test "a voyage that couldn't be saved, or whose save was removed, is saved with the next move" {
  tab = open_game()
  is_full = each(true, false)
  tab.set_storage_full(is_full)
  close_the_bay(tab)
  tab.set_storage_full(false)
  if not is_full { tab.store(:local, "voyage", none, is_heard: false) }
  drain_the_lake(tab)
  tab.reload()
  expect figures(tab) == "15 2 38"
}

test "a tab that once failed to save doesn't erase what another has saved since" {
  first = open_game()
  second = open_tab("/")
  first.set_storage_full(true)
  lay(first, 1, 11, 11)
  first.set_storage_full(false)
  close_the_bay(second)
  drain_the_lake(second)
  expect figures(first) == "15 2 38" and first.is_visible(caught_up)
  theirs = saved_voyage(second).moves
  lay(first, 1, 11, 11)
  expect saved_voyage(first).moves[..2] == theirs
  expect figures(first) == figures(second) and figures(first).ends_with(" 37")
}

test "a tab that once failed to save catches up with another's move, and then saves its own" {
  set_time_limit(120s)
  first = open_long_voyage(10)
  fail_to_save(first, () => play_long_move(first, 11))
  second = open_tab("/")
  lay(second, 1, 11, 11)
  theirs = saved_voyage(second).moves
  expect theirs.size == 11 and theirs[10] != long_voyage.recording().moves[10]
  second.close()

  // The message waits for a player who's still in the other tab.
  wait(1m)
  for _ in 0..12 { lay(first, 2, 11, 11) }
  expect first.is_visible(caught_up) and figures(first).ends_with(" 17")
  expect saved_voyage(first).moves[..11] == theirs
  wait(3s)
  played = shown_map(first)
  first.reload()
  expect shown_map(first) == played
}

type Meanwhile = nothing | move | unheard_move | new_deal | save_removed | save_damaged
type Deed = lay | undo | sail | leave

// Returns the saved moves, if another tab has made one.
fn let_happen(tab: BrowserTab, meanwhile: Meanwhile) -> List<Move>? {
  match meanwhile {
    :nothing => {}
    :move => lay(open_tab("/"), 1, 11, 11)
    :unheard_move => {
      var theirs = saved_voyage(tab)
      theirs.moves.push(bay_move)
      save_unheard(tab, theirs)
    }
    :new_deal => ask_for(open_tab("/"), "Random deal")
    :save_removed => tab.store(:local, "voyage", none)
    :save_damaged => tab.store(:local, "voyage", "not a voyage")
  }

  if meanwhile is :move | :unheard_move { saved_voyage(tab).moves } else { none }
}

test "after a failed save, every move is saved or gives way to another tab's, with a message" {
  set_time_limit(120s)
  (meanwhile, deed) = (each(Meanwhile.all), each(Deed.all))
  tab = open_bay()
  fail_to_save(tab, () => lay(tab, 2, 11, 11))
  theirs = let_happen(tab, meanwhile)
  standing = theirs else [bay_move, Voyage(0).move_toward(grid.square_count / 2, 1, Pose {})]
  match deed {
    :lay => lay(tab, 1, 11, 11)
    :undo => tab.click("Undo")
    :sail => ask_for(tab, "Random deal")
    :leave => tab.reload()
  }

  expect tab.is_visible(caught_up) == (theirs is not none and deed != :leave)
  saved = saved_voyage(tab).moves
  if deed == :leave or meanwhile == :unheard_move {
    expect saved == standing
  } else if deed == :sail {
    expect saved.is_empty()
    expect saved_room(tab).charts[0].course.unpacked() == standing
  } else {
    expect if deed == :lay { saved[..saved.size - 1] == standing } else { saved == standing[..1] }
  }

  // From then on it's a tab like any other, which says so if it can't save.
  expect figures(tab).ends_with(" {40 - saved.size}") and tab.count(css(".notices")) == 0
  tab.set_storage_full(true)
  lay(tab, 1, 11, 11)
  expect tab.has_text(css(".notices"), "couldn't be saved")
}

test "a best score that couldn't be saved is saved later, with another tab's sightings" {
  set_time_limit(120s)
  tab = open_long_voyage(39)
  fail_to_save(tab, () => {
    play_long_move(tab, 40)
    tab.click("Keep building")
  })

  has_other_sighted = each(true, false)
  if has_other_sighted {
    tab.store(:local, "records", `{"deepest":11,"best_score":5}`)
  }

  // Without move 40, the score can't be worked out again from the voyage.
  tab.click("Undo")
  tab.reload()
  records = json.decode<Records>(tab.stored(:local, "records") else "")
  expect records.best_score == 208 and records.deepest == if has_other_sighted { 11 } else { 7 }
}

test "two tabs that have both failed to save end up in step" {
  set_time_limit(120s)
  first = open_bay()
  second = open_tab("/")
  for tab in [first, second] { fail_to_save(tab, () => lay(tab, 2, 11, 11)) }
  for tab in [second, first, second] { lay(tab, 1, 11, 11) }
  expect first.is_visible(caught_up) and not second.is_visible(caught_up)
  expect saved_voyage(first).moves.size == 5
  expect figures(first) == figures(second) and figures(first).ends_with(" 35")
}
