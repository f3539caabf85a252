// How to play. Its pictures are small maps that the real rules have surveyed.
import widgets/dialog
import ./atlas { Atlas }
import ./cluster { Cluster }
import ./link
import ./map_view { Shores }
import ./room
import ./shoreline { unit }
import ./voyage
import ./wildlife { max_herd, squares_per_animal }

pub view Help(children: view(), on.close) {
  <dialog.Dialog class="help" aria-label="How to play" on.close={on.close()}>
    <div class="stack">
      <h2 tabindex="-1" autofocus>"How to play"</h2>
      <p>
        "Make an island in a lake on an island, and keep going. You have {voyage.length} moves. "
        "Each lays one of your three clusters anywhere on the map, replacing what was there."
      </p>
      <div class="examples">
        <Example sketch="..# .#.# #...# .#.# ..#">
          "Land joins at corners, so this ring holds a lake."
        </Example>
        <Example sketch=".### #...# #.#.# #...# .###">
          "Close a ring round an island, and it's two levels deeper."
        </Example>
        <Example sketch=".### #...# #.#.~ #...# .###">
          "Water joins along edges. One channel, and it's all sea again."
        </Example>
      </div>
      <p>
        "Your wonder is what all the animals on the map are worth, and deeper ones are worth far more. "
        "A place starts with one animal and gains another each move. "
        "Every {squares_per_animal} squares make room for one more, up to {max_herd} in all."
      </p>
      <p>
        "When two places merge, the larger keeps its name. If they're the same size, the older does."
      </p>
      <p>
        <b>"Mouse: "</b>"click to place, and right-click to turn. "
        <b>"Touch: "</b>"tap or drag to aim, and then press Place. "
        <b>"Keys: "</b>"hold a cluster, aim with the arrows, and press Enter."
      </p>
      children()
      <h3>"Today's deal"</h3>
      <p>
        "The page opens on today's deal if yours is from an earlier date, has just {voyage.length} moves or none, "
        "and was last played before today. A finished map goes to the chart room, or stays if it can't be kept. "
        "A voyage that you're part-way through, have built on, or have played today stays until you ask for another. "
        "Days change at your own midnight, but not while the page is open."
      </p>
      <h3>"The chart room"</h3>
      <p>
        "When you start another voyage, your map is kept as a chart, if it has a move. "
        "The room holds {room.capacity}, and never drops one to make space. "
        "If your map can't be kept, you're asked before it's lost."
      </p>
      <p>
        <b>"Resume "</b>"swaps a chart with your voyage, and brings back its hand and its undos. "
        <b>"Sail this deal "</b>"starts its deal afresh. "
        <b>"Delete "</b>"asks first. "
        <b>"View "</b>
        "shows it as it was after any move: use the buttons, the slider, or ←, →, Home and End. "
        "Viewing changes nothing and earns nothing, and "<b>"Back to my voyage "</b>"ends it."
      </p>
      <h3>"Sharing"</h3>
      <p>
        <b>"Copy link "</b>
        "puts a whole map of up to {link.max_moves.with_commas()} moves in a link, and "
        <b>"Copy result "</b>"includes one. Whoever opens it can view the map, sail its deal, or "
        <b>"Keep "</b>"it in their own room. There it's marked Shared, and can't be resumed."
      </p>
      <button class="primary" on.click={on.close()}>"Back to the map"</button>
    </div>
  </dialog.Dialog>
}

view Example(sketch: Str, children: view()) {
  live patches = Cluster(sketch).patches_at(1, 1) else panic("an example fits the map")

  <figure>
    <svg viewBox="{unit / 2.0} {unit / 2.0} {unit * 6.0} {unit * 6.0}" aria-hidden="true">
      <Shores atlas={Atlas(0).after(@patches)}/>
    </svg>
    <figcaption>children()</figcaption>
  </figure>
}
