// A failed save is over once the browser will save again, whatever has happened meanwhile.
import json
import test_tabs { BrowserTab, css, open_tab, wait }
import ./cluster { Pose }
import ./grid
import ./long_voyage
import ./records { Records }
import ./voyage { Move, Voyage }
import ./helpers/playing { ask_for, lay, play_long_move }
import ./helpers/reading { caught_up, figures }
import ./helpers/saves { fail_to_save, save_unheard, saved_room, saved_voyage }
import ./helpers/voyages { bay_move, open_bay, open_long_voyage }

with test_tabs

type Meanwhile = nothing | move | unheard_move | new_deal | save_removed | save_damaged
type Deed = lay | undo | sail | leave

// Returns the saved moves, if another tab has made one.
fn let_happen(tab: BrowserTab, meanwhile: Meanwhile) -> List<Move>? {
  match meanwhile {
    :nothing => {}
    :move => lay(open_tab("/"), 1, 11, 11)
    :unheard_move => {
      var theirs = saved_voyage(tab)
      theirs.moves.push(bay_move)
      save_unheard(tab, theirs)
    }
    :new_deal => ask_for(open_tab("/"), "Random deal")
    :save_removed => tab.store(:local, "voyage", none)
    :save_damaged => tab.store(:local, "voyage", "not a voyage")
  }

  if meanwhile is :move | :unheard_move { saved_voyage(tab).moves } else { none }
}

test "after a failed save, every move is saved or gives way to another tab's, with a message" {
  set_time_limit(120s)
  (meanwhile, deed) = (each(Meanwhile.all), each(Deed.all))
  tab = open_bay()
  fail_to_save(tab, () => lay(tab, 2, 11, 11))
  theirs = let_happen(tab, meanwhile)
  standing = theirs else [bay_move, Voyage(0).move_toward(grid.square_count / 2, 1, Pose {})]
  match deed {
    :lay => lay(tab, 1, 11, 11)
    :undo => tab.click("Undo")
    :sail => ask_for(tab, "Random deal")
    :leave => tab.reload()
  }

  expect tab.is_visible(caught_up) == (theirs is not none and deed != :leave)
  saved = saved_voyage(tab).moves
  if deed == :leave or meanwhile == :unheard_move {
    expect saved == standing
  } else if deed == :sail {
    expect saved.is_empty()
    expect saved_room(tab).charts[0].course.unpacked() == standing
  } else {
    expect if deed == :lay { saved[..saved.size - 1] == standing } else { saved == standing[..1] }
  }

  // From then on it's a tab like any other, which says so if it can't save.
  expect figures(tab).ends_with(" {40 - saved.size}") and tab.count(css(".notices")) == 0
  tab.set_storage_full(true)
  lay(tab, 1, 11, 11)
  expect tab.has_text(css(".notices"), "couldn't be saved")
}

test "a best score that couldn't be saved is saved later, with another tab's sightings" {
  set_time_limit(120s)
  tab = open_long_voyage(39)
  fail_to_save(tab, () => {
    play_long_move(tab, 40)
    tab.click("Keep building")
  })

  has_other_sighted = each(true, false)
  if has_other_sighted {
    tab.store(:local, "records", `{"deepest":11,"best_score":5}`)
  }

  // Without move 40, the score can't be worked out again from the voyage.
  tab.click("Undo")
  tab.reload()
  records = json.decode<Records>(tab.stored(:local, "records") else "")
  expect records.best_score == 208 and records.deepest == if has_other_sighted { 11 } else { 7 }
}

test "two tabs that have both failed to save end up in step" {
  set_time_limit(120s)
  first = open_bay()
  second = open_tab("/")
  for tab in [first, second] { fail_to_save(tab, () => lay(tab, 2, 11, 11)) }
  for tab in [second, first, second] { lay(tab, 1, 11, 11) }
  expect first.is_visible(caught_up) and not second.is_visible(caught_up)
  expect saved_voyage(first).moves.size == 5
  expect figures(first) == figures(second) and figures(first).ends_with(" 35")
}

test "if no save had failed, the message that a tab has caught up goes by itself" {
  set_time_limit(120s)
  tab = open_long_voyage(3)
  save_unheard(tab, long_voyage.recording_to(39))
  tab.click("Undo")
  expect figures(tab) == "209 7 1" and tab.is_visible(caught_up)
  wait(10s)
  expect not tab.is_visible(caught_up)
}
