// What the player is shown after the last move of a voyage.
import widgets/dialog
import ./animals { Portrait }
import ./course { Course }
import ./deck
import ./game
import ./news
import ./record_book
import ./sharing
import ./wildlife

pub view Ending(on.close, on.restart) {
  var notice = ""
  live atlas = game.current.atlas
  live deepest = @atlas.deepest()
  live score = game.current.score().with_commas()

  action copy_result() {
    skip if running

    boast = "Islands Within Lakes: {@score} wonder. I charted {@deepest.mention()}, {news.pedigree(@deepest.depth)}."
    address =
      sharing.link_to(Course(game.current)) else panic("40 moves aren't too many for a link")
    @notice = if await Clipboard.write("{boast}\n{deck.name_of(game.current.seed)}: {address}") {
      "Copied."
    } else {
      "This browser wouldn't copy it."
    }
  }

  <dialog.AlertDialog aria-label="Voyage complete" on.close={on.close()}>
    <div class="ending">
      <Portrait species={wildlife.species_at(@deepest.depth)}/>
      // The focus starts here, so that a held Enter doesn't dismiss the result unseen.
      <h2 tabindex="-1" autofocus>"Voyage complete"</h2>
      <p id="pedigree"><b>{@deepest.title.name}</b>" is {news.pedigree(@deepest.depth)}."</p>
      <ul>
        for herd in wildlife.census(@atlas) {
          <li><Portrait species={herd.species}/>{herd.species.counted(herd.count)}</li>
        }
      </ul>
      <p id="result">
        <strong>"{@score} wonder"</strong>" Your best is {record_book.best_score.with_commas()}."
      </p>
      <div class="row">
        <button on.click={copy_result()}>"Copy result"</button>
        <button on.click={on.close()}>"Keep building"</button>
        <button class="primary" on.click={on.restart()}>"Sail again"</button>
      </div>
      <small role="status">{@notice}</small>
    </div>
  </dialog.AlertDialog>
}
