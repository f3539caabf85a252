// The dialog that starts a new voyage.
import widgets/dialog
import ./aim
import ./game

pub view Harbor(on.close) {
  fn set_sail(seed: Int) {
    game.start(seed)
    aim.reset()
    on.close()
  }

  <dialog.Dialog aria-label="Set sail" on.close={on.close()}>
    <div class="stack">
      <h2>"Set sail"</h2>
      <p>
        "Everyone who plays today's deal gets the same clusters, so you can compare with a friend."
      </p>
      if game.best_score > 0 {
        <p>"Your best voyage found {game.best_score.with_commas()} wonder."</p>
      }
      if not game.current.moves.is_empty() {
        <p><b>"The map that you've made will be lost."</b></p>
      }
      <div class="row">
        <button on.click={on.close()}>"Stay here"</button>
        <button on.click={set_sail(Random.below(1_000_000_000))}>"Random deal"</button>
        <button class="primary" on.click={set_sail(game.todays_seed())}>"Today's deal"</button>
      </div>
    </div>
  </dialog.Dialog>
}
