// Draws a map, whether of the voyage that's being played or of a chart that's being viewed.
import ./atlas { Atlas }
import ./family
import ./grid { side }
import ./life { Life }
import ./place { Place }
import ./shoreline { unit }
import ./splash
import ./viewing

const extent = F64(side) * unit

pub view MapView(children: view()) {
  <svg class="map" viewBox="0 0 {extent} {extent}" role="img" aria-label="The map">
    <Shores atlas={viewing.shown.atlas}/>
    <path class="graticule" d={graticule}/>
    if family.picked is some(place) {
      <path class="picked" d={shoreline.footprint(viewing.shown.atlas, place.title.id)}/>
    }
    for place in viewing.shown.atlas.places key place.title.id {
      <Life place={place} turn={viewing.shown.atlas.turn}/>
    }
    if family.picked is some(place) and not place.is_sea() {
      <Signpost place={place}/>
    }
    if splash.start.running and not viewing.is_open {
      for place in viewing.shown.atlas.places key place.title.id {
        if viewing.shown.latest_events().any(it => it.id == place.title.id and it.is_birth()) {
          <Signpost place={place}/>
        }
      }
    }
    children()
  </svg>
}

pub view SmallMap(atlas: Atlas) {
  <svg class="small-map" viewBox="0 0 {extent} {extent}" role="img" aria-label="A small map">
    for region, place in atlas.places key region {
      if not place.is_sea() {
        outline = shoreline.smoothed(shoreline.outline_of(atlas, region))
        <path class="depth-{place.depth}" d={shoreline.path(outline)}/>
      }
    }
  </svg>
}

// A parent comes before its children in the atlas, so each is painted over the one that surrounds
// it.
pub view Shores(atlas: Atlas) {
  for region, place in atlas.places key place.title.id {
    if not place.is_sea() {
      <Shore outline={shoreline.outline_of(atlas, region)} depth={place.depth}/>
    }
  }
}

view Shore(outline: [shoreline.Point], depth: Int) {
  // Only the shores that the cluster touched are redrawn at each frame.
  live is_touched = splash.squares.any(
    square => outline.any(point => point.distance_to(shoreline.center_of(square)) < unit)
  )
  live path = shoreline.path(
    if @is_touched {
      shoreline.settling(outline, splash.squares, splash.roughness)
    } else {
      shoreline.smoothed(outline)
    }
  )

  <g class="shore depth-{depth}">
    <path class="shallows" d={@path}/>
    <path class="ground" d={@path}/>
    <path class="surf" d={@path}/>
    <path class="beach" d={@path}/>
  </g>
}

const graticule = List
  .filled_by(side - 1, i => {
    at = F64(i + 1) * unit
    "M{unit},{at}H{extent - unit}M{at},{unit}V{extent - unit}"
  })
  .join("")

// This stands on the place's northernmost square.
view Signpost(place: Place) {
  foot = shoreline.center_of(place.squares[0])
  half_width = F64(place.title.name.size) * 6.0 + 14.0
  middle = foot.x.clamp(half_width, extent - half_width)

  <g class="signpost">
    <path d="M{foot.x},{foot.y - 6.0}l-8-14h16z"/>
    <rect x={middle - half_width} y={foot.y - 54.0} width={half_width * 2.0} height="36" rx="10"/>
    <text x={middle} y={foot.y - 29.0}>{place.title.name}</text>
  </g>
}
