// How to play. Its pictures are small maps that the real rules have surveyed.
import widgets/dialog
import ./atlas { Atlas }
import ./chart { Shores }
import ./cluster { Cluster }
import ./shoreline { unit }
import ./voyage
import ./wildlife { max_herd, squares_per_animal }

pub view Help(children: view(), on.close) {
  <dialog.Dialog class="help" aria-label="How to play" on.close={on.close()}>
    <div class="stack">
      <h2 tabindex="-1" autofocus>"How to play"</h2>
      <p>
        "Make an island in a lake on an island, and keep going. You have {voyage.length} moves. "
        "Each lays one of your three clusters anywhere on the map, replacing what was there."
      </p>
      <div class="examples">
        <Example sketch="..# .#.# #...# .#.# ..#">
          "Land joins at corners, so this ring holds a lake."
        </Example>
        <Example sketch=".### #...# #.#.# #...# .###">
          "Close a ring round an island, and it's two levels deeper."
        </Example>
        <Example sketch=".### #...# #.#.~ #...# .###">
          "Water joins along edges. One channel, and it's all sea again."
        </Example>
      </div>
      <p>
        "Your wonder is what all the animals on the map are worth, and deeper ones are worth far more. "
        "A place starts with one animal and gains another each move. "
        "Every {squares_per_animal} squares make room for one more, up to {max_herd} in all."
      </p>
      <p>
        "When two places merge, the larger keeps its name. If they're the same size, the older does."
      </p>
      <p>
        <b>"Mouse: "</b>"click to place, and right-click to turn. "
        <b>"Touch: "</b>"tap or drag to aim, and then press Place. "
        <b>"Keys: "</b>"hold a cluster, aim with the arrows, and press Enter."
      </p>
      children()
      <button class="primary" on.click={on.close()}>"Back to the map"</button>
    </div>
  </dialog.Dialog>
}

view Example(sketch: Str, children: view()) {
  live patches = Cluster(sketch).patches_at(1, 1) else panic("an example fits the map")

  <figure>
    <svg viewBox="{unit / 2.0} {unit / 2.0} {unit * 6.0} {unit * 6.0}" aria-hidden="true">
      <Shores atlas={Atlas(0).after(@patches)}/>
    </svg>
    <figcaption>children()</figcaption>
  </figure>
}
