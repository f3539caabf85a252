// The map.
import ./game
import ./grid { side }
import ./life { Life }
import ./shoreline { unit }

const extent = F64(side) * unit

pub view Chart(children: view()) {
  <svg class="chart" viewBox="0 0 {extent} {extent}" role="img" aria-label="The map">
    for region, place in game.current.atlas.places key place.title.id {
      if not place.is_sea() {
        <Shore outline={shoreline.outline_of(game.current.atlas, region)} depth={place.depth}/>
      }
    }
    <path class="graticule" d={graticule}/>
    for place in game.current.atlas.places key place.title.id {
      <Life place={place} turn={game.current.atlas.turn}/>
    }
    children()
  </svg>
}

view Shore(outline: [shoreline.Point], depth: Int) {
  live path = shoreline.path(shoreline.smoothed(outline))

  <g class="shore depth-{depth}">
    <path class="shallows" d={@path}/>
    <path class="ground" d={@path}/>
    <path class="surf" d={@path}/>
    <path class="beach" d={@path}/>
  </g>
}

const graticule = List
  .filled_by(side - 1, i => {
    at = F64(i + 1) * unit
    "M{unit},{at}H{extent - unit}M{at},{unit}V{extent - unit}"
  })
  .join("")
