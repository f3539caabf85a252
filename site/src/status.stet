// The figures for the voyage, and a line about the move that's being made.
import icons { Icon }
import ./aim
import ./deck
import ./game
import ./news
import ./sharing
import ./viewing
import ./voyage { Outcome }
import ./wildlife

pub view Figures() {
  <dl class="figures">
    <div><dt>"Wonder"</dt><dd>{viewing.shown.score().with_commas()}</dd></div>
    <div><dt>"Depth"</dt><dd>{viewing.shown.atlas.deepest().depth}</dd></div>
    if viewing.shown.moves_left() > 0 {
      <div><dt>"Moves left"</dt><dd>{viewing.shown.moves_left()}</dd></div>
    } else {
      <div><dt>"Free play"</dt><dd>"∞"</dd></div>
    }
  </dl>
}

pub view Deal() {
  <div class="deal">
    <p id="deal">{deck.name_of(viewing.shown.seed)}</p>
    <button on.click={sharing.copy_link(viewing.whole_course())}>
      <Icon name={icons.link}/>"Copy link"
    </button>
  </div>
}

pub view Lookout() {
  live is_warning = aim.outcome is some(outcome) and outcome.is_harmful()

  <div class="lookout" class.harmful={@is_warning}>
    <p id="lookout" role="status">
      if @is_warning { <strong>"Careful! "</strong> }
      if aim.outcome is some(outcome) {
        {news.forecast(game.current.atlas, outcome.atlas)}
      } else {
        {remark()}
      }
    </p>
    if aim.outcome is some(outcome) {
      <div>
        <Gain outcome={outcome}/>
        if not aim.is_by_mouse { <button on.click={aim.place()}>"Place"</button> }
      </div>
    }
  </div>
}

view Gain(outcome: Outcome) {
  gain = wildlife.score(outcome.atlas) - game.current.score()

  <b id="gain">
    if gain < 0 { "−{gain.abs().with_commas()}" } else { "+{gain.with_commas()}" }
  </b>
}

fn remark() -> Text {
  if not viewing.is_open and game.current.moves.is_empty() {
    return "Lay land across the gap in the middle island, and its bay becomes a lake."
  }

  deepest = viewing.shown.atlas.deepest()
  if deepest.is_sea() { return "There's nothing here but sea." }
  "{deepest.title.name} is {news.pedigree(deepest.depth)}."
}
