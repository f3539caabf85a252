// The family tree of places, and the details of the one that's been picked from it.
import icons { Icon }
import extra/tree_view { Item }
import ./animals { Portrait }
import ./atlas { Atlas }
import ./game
import ./nesting { sea }
import ./news
import ./place { Place }
import ./wildlife

var picked_id: Text? = none

pub live picked: Place? =
  game.current.atlas.places.first_where(place => "{place.title.id}" == @picked_id)

// Once the map has changed, attention has moved on, and that id may even be another place's.
task forget_pick {
  restart on game.current.moves, game.current.seed

  @picked_id = none
}

fn branch(atlas: Atlas, region: Size) -> Item {
  place = atlas.places[region]
  Item {
    id: "{place.title.id}",
    label: place.title.name,
    detail: if place.is_sea() { "" } else { "{wildlife.points_of(place, atlas.turn)}" },
    children: atlas.children_of(region)
      .map(child => branch(atlas, child))
      .sorted_by(it => -generations(it)),
  }
}

fn generations(item: Item) -> Int { 1 + (item.children.map(generations).max() else 0) }

pub view FamilyTree() {
  // It's the closed branches that are remembered, so that each new one is open.
  var closed = List<Text>()
  live atlas = game.current.atlas
  live ids = @atlas.places.map(place => "{place.title.id}")
  live parents = @atlas.places.filter_map(place => place.parent.map(region => @ids[region]))

  // An undo or a new voyage frees ids for other places, which mustn't start out closed.
  task forget_closed {
    restart on game.current.moves, game.current.seed

    @closed = if game.current.moves.is_empty() { [] } else { @closed.filter(id => @ids.has(id)) }
  }

  <h2>"Family tree " <small id="tally">{news.tally(@atlas)}</small></h2>
  <tree_view.Tree
    class="family"
    label="Family tree"
    items={[branch(@atlas, sea)]}
    selects_branches={true}
    selected={@picked_id}
    on.select={@picked_id = value}
    open={@ids.filter(id => not @closed.has(id))}
    on.open={@closed = @parents.filter(id => not value.has(id))}
  >
    view text(row) {
      <Portrait species={wildlife.species_at(row.depth)}/>
      <tree_view.Label row={row}/>
    }
  </tree_view.Tree>
  if @picked is some(place) { <Details place={place} turn={@atlas.turn}/> }
}

view Details(place: Place, turn: Size) {
  live species = wildlife.species_at(place.depth)
  live herd_size = wildlife.herd_size(place, turn)
  live room_left = wildlife.room_in(place) - @herd_size

  <aside class="details">
    <Portrait species={@species}/>
    <div>
      <p><b>{place.title.name}</b>" is {news.pedigree(place.depth)}."</p>
      <p>
        "It has {place.area().with_noun("square", "squares")} and {@species.counted(@herd_size)}"
        if @room_left > 0 { ", with room for {@room_left} more." } else { "." }
      </p>
    </div>
    <button class="icon small" aria-label="Close the details" on.click={@picked_id = none}>
      <Icon name={icons.x}/>
    </button>
  </aside>
}
