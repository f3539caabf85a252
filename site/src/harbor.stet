// The dialog that starts a new voyage.
import widgets/dialog
import ./archive
import ./calendar
import ./course { Course }
import ./game
import ./record_book
import ./sailing

pub view Harbor(on.close) {
  task look_for_space { archive.refresh() }

  fn set_sail(seed: Int) {
    _ = await sailing.set_out(:deal(seed))
    on.close()
  }

  <dialog.Dialog aria-label="Set sail" on.close={on.close()}>
    <div class="stack">
      <h2>"Set sail"</h2>
      <p>
        "Everyone who plays today's deal gets the same clusters, so you can compare with a friend."
      </p>
      if record_book.best_score > 0 {
        <p>"Your best voyage found {record_book.best_score.with_commas()} wonder."</p>
      }
      if not game.current.moves.is_empty() {
        if archive.shelved.has_space_for(Course(game.current)) {
          <p><b>"The map that you've made will be kept in the chart room."</b></p>
        } else {
          <p><b>"To keep the map that you've made, first make space in the chart room."</b></p>
        }
      }
      <div class="row">
        <button on.click={on.close()}>"Stay here"</button>
        <button on.click={await set_sail(Random.below(1_000_000_000))}>"Random deal"</button>
        <button class="primary" on.click={await set_sail(calendar.today())}>"Today's deal"</button>
      </div>
    </div>
  </dialog.Dialog>
}
