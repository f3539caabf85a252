// The family tree of places, and the details of the one that's been picked from it.
import icons { Icon }
import extra/tree_view { Item }
import ./animals { Portrait }
import ./atlas { Atlas }
import ./nesting { sea }
import ./news
import ./place { Place }
import ./viewing
import ./wildlife

var picked_id: Text? = none

pub live picked: Place? =
  viewing.shown.atlas.places.first_where(place => "{place.title.id}" == @picked_id)

// Once the map has changed, attention has moved on, and that id may even be another place's.
task forget_pick {
  restart on viewing.shown.moves, viewing.shown.seed

  @picked_id = none
}

fn branch(atlas: Atlas, region: Size) -> Item {
  place = atlas.places[region]
  Item {
    id: "{place.title.id}",
    label: place.title.name,
    detail: if place.is_sea() { "" } else { "{wildlife.points_of(place, atlas.turn)}" },
    children: atlas.children_of(region)
      .map(child => branch(atlas, child))
      .sorted_by(it => -generations(it)),
  }
}

fn generations(item: Item) -> Int { 1 + (item.children.map(generations).max() else 0) }

// For each row's id, the depths of the ancestors whose lines go on past it, to a later child.
fn passing_lines(item: Item, depth: Int = 0) -> Map<Text, List<Int>> {
  var rows = Map<Text, List<Int>>()
  rows[item.id] = []
  for i, child in item.children {
    is_last = i == item.children.size - 1
    for id, deeper in passing_lines(child, depth + 1) {
      rows[id] = if is_last { deeper } else { deeper + [depth] }
    }
  }

  rows
}

pub view FamilyTree() {
  // It's the closed branches that are remembered, so that each new one is open.
  var closed = List<Text>()
  live atlas = viewing.shown.atlas
  live root = branch(@atlas, sea)
  live passing = passing_lines(@root)
  live ids = @atlas.places.map(place => "{place.title.id}")
  live parents = @atlas.places.filter_map(place => place.parent.map(region => @ids[region]))

  // An undo or a new voyage frees ids for other places, which mustn't start out closed.
  task forget_closed {
    restart on viewing.shown.moves, viewing.shown.seed

    @closed = if viewing.shown.moves.is_empty() { [] } else { @closed.filter(id => @ids.has(id)) }
  }

  <h2>"Family tree " <small id="tally">{news.tally(@atlas)}</small></h2>
  <p class="headings"><span>"Place"</span> <span>"Wonder"</span></p>
  <tree_view.Tree
    class="family"
    style.--deepest={max(1, @atlas.deepest().depth)}
    label="Family tree"
    items={[@root]}
    selects_branches={true}
    selected={@picked_id}
    on.select={@picked_id = value}
    open={@ids.filter(id => not @closed.has(id))}
    on.open={@closed = @parents.filter(id => not value.has(id))}
  >
    view text(row) {
      if @passing.get(row.id) is some(passing) { <Lines row={row} passing={passing}/> }
      <Portrait species={wildlife.species_at(row.depth)}/>
      <tree_view.Label row={row}/>
    }
  </tree_view.Tree>
  if @picked is some(place) { <Details place={place} turn={@atlas.turn}/> }
}

// A parent's line starts as a stem below its arrow, and reaches each of its children by an elbow.
view Lines(row: tree_view.Row, passing: [Int]) {
  for depth in passing { <i class="line" style.--level={depth}></i> }
  if row.depth > 0 {
    <i class="line elbow" class.to-leaf={row.is_open is none} style.--level={row.depth - 1}></i>
  }
  if row.is_open == true { <i class="line stem" style.--level={row.depth}></i> }
}

view Details(place: Place, turn: Size) {
  live species = wildlife.species_at(place.depth)
  live herd_size = wildlife.herd_size(place, turn)
  live room_left = wildlife.room_in(place) - @herd_size

  <aside class="details">
    <Portrait species={@species}/>
    <div>
      <p><b>{place.title.name}</b>" is {news.pedigree(place.depth)}."</p>
      <p>
        "It has {place.area().with_noun("square", "squares")} and {@species.counted(@herd_size)}"
        if @room_left > 0 { ", with room for {@room_left} more." } else { "." }
      </p>
    </div>
    <button class="icon small" aria-label="Close the details" on.click={@picked_id = none}>
      <Icon name={icons.x}/>
    </button>
  </aside>
}
