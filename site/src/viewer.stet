// What takes the place of the hand and the field guide while a chart is being viewed.
import icons { Icon }
import ./animals { Portrait }
import ./sailing
import ./viewing
import ./wildlife

pub view Banner() {
  <p id="banner" tabindex="-1" autofocus>"You're viewing a chart. This isn't your voyage."</p>
}

pub view Stepper() {
  live is_at_start = viewing.move_number == 0
  live is_at_end = viewing.move_number == viewing.last_move

  <div class="stepper" role="group" aria-label="Step through the moves">
    <button aria-label="To the start" aria-disabled={@is_at_start} on.click={viewing.go_to(0)}>
      <Icon name={icons.chevron_first}/>
    </button>
    <button aria-label="Previous move" aria-disabled={@is_at_start} on.click={viewing.step(-1)}>
      <Icon name={icons.chevron_left}/>
    </button>
    <button aria-label="Next move" aria-disabled={@is_at_end} on.click={viewing.step(1)}>
      <Icon name={icons.chevron_right}/>
    </button>
    <button
      aria-label="To the last move"
      aria-disabled={@is_at_end}
      on.click={viewing.go_to(viewing.last_move)}
    >
      <Icon name={icons.chevron_last}/>
    </button>
    <div class="jump">
      <input
        type="range"
        aria-label="Move"
        min="0"
        max={viewing.last_move}
        value={viewing.move_number}
        on.input={viewing.go_to(value)}
      />
      <label>
        "Move"
        <input
          aria-label="Go to move"
          inputmode="numeric"
          value={Int(viewing.move_number)}
          on.change={viewing.go_to(value)}
        />
        "of {viewing.last_move.with_commas()}"
      </label>
    </div>
  </div>
}

pub view Exits() {
  <div class="exits">
    if viewing.is_from_link { <button on.click={viewing.keep()}>"Keep"</button> }
    <button on.click={_ = await sailing.set_out(:deal(viewing.shown.seed))}>
      "Sail this deal"
    </button>
    <button class="primary" on.click={viewing.close()}>"Back to my voyage"</button>
  </div>
}

pub view Census() {
  <h2>"Animals"</h2>
  <ul class="census" tabindex="0" aria-label="Animals">
    for herd in wildlife.census(viewing.shown.atlas).reversed() {
      <li><Portrait species={herd.species}/>{herd.species.counted(herd.count)}</li>
    }
  </ul>
}
