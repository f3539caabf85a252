// The field guide, which has a page for the animal at each depth.
import widgets/dialog
import ./animals { Portrait }
import ./game
import ./nesting { Depth }
import ./news
import ./record_book
import ./wildlife { Species }

pub view FieldGuide() {
  var opened: Species? = none

  <h2>
    "Field guide "
    <small id="sighted">"{record_book.deepest_seen + 1} of {Species.all.size}"</small>
  </h2>
  <div class="species">
    for species in Species.all {
      <button
        class="plain"
        class.unseen={not is_seen(species)}
        aria-label="Depth {species.depth()}: {title(species)}"
        on.click={@opened = species}
      >
        <Portrait species={species}/>
        <span>{species.depth()}</span>
      </button>
    }
  </div>
  if Depth.of(record_book.deepest_seen + 1) is some(depth) {
    <p class="rumor">
      "Something stranger lives {if depth % 2 == 0 { "in" } else { "on" }} {news.pedigree(depth)}."
    </p>
  }
  if @opened is some(species) { <Entry species={species} on.close={@opened = none}/> }
}

view Entry(species: Species, on.close) {
  <dialog.Dialog aria-label="Field guide" on.close={on.close()}>
    <div class="entry" class.unseen={not is_seen(species)}>
      <Portrait species={species}/>
      <h2>{title(species)}</h2>
      if is_seen(species) { <p><em>{species.note}</em></p> }
      <p>"Its home is {news.pedigree(species.depth())}. Each is worth {species.points} wonder."</p>
      <button on.click={on.close()}>"Close"</button>
    </div>
  </dialog.Dialog>
}

// There's no reaching one depth without all of those that lead to it.
fn is_seen(species: Species) -> Bool { species.depth() <= record_book.deepest_seen }

fn title(species: Species) -> Text {
  if is_seen(species) { "The {species.label}" } else { "Not yet sighted" }
}
