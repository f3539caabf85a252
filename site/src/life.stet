// What's drawn on top of each place: its plants, its animals and its name.
import ./animals { Animal }
import ./grid { Square }
import ./nesting { Depth }
import ./place { Place }
import ./scenery { luck }
import ./shoreline { Point, center_of, coordinates }
import ./wildlife

// These are relative path commands, so that one path can repeat them all over a place.
table motif(depth: Depth) -> Str {
  1           => "m-7 6l4-6h-3l6-10l6 10h-3l4 6h-6v3h-2v-3z"  // A fir.
  3           => "m-1 9v-5a4.5 4.5 0 0 1-4-7a5 5.5 0 0 1 10 0a4.5 4.5 0 0 1-4 7v5z"  // A fruit tree.
  5           => "m-2 8l1-8h-7a8 8 0 0 1 16 0h-7l1 8z"  // A toadstool.
  7           => "m-3 8l-5-11l5 3l3-11l3 11l5-5l-4 13z"  // A crystal.
  9           => "m2-8a8 8 0 1 0 6 11a7 7 0 0 1-6-11z"  // A moon.
  0 or 2 or 4 => "m-9 0q3 3 6 0q3 3 6 0q3 3 6 0"  // A ripple.
  6 or 8      => "m0 0a2 2 0 0 1 3 2a4 4 0 0 1-7-3a6 6 0 0 1 10-3"  // A whirlpool.
  else        => "m0-7q0 7 7 7q-7 0-7 7q0-7-7-7q7 0 7-7z"  // A star.
}

pub view Life(place: Place, turn: Size) {
  live scene = scenery.arrange(place, wildlife.herd_size(place, turn))
  live species = wildlife.species_at(place.depth)

  // A full-sized animal would hide a tiny place altogether.
  live scale = if place.area() < 3 { 0.68 } else { 0.95 }

  <g class="life depth-{place.depth} on-{place.terrain.name}">
    <path
      class="plants"
      d={@scene.plants.map(square => "M{coordinates(askew(square))}{motif(place.depth)}").join("")}
    />
    for square in @scene.animals key (square, place.depth) {
      facing = if luck(square) % 2 == 0 { @scale } else { -@scale }
      <g transform="translate({coordinates(center_of(square))}) scale({facing} {@scale})">
        <g class="arrival" style.animation-delay="{200 + luck(square) % 7 * 60}ms">
          <Animal species={@species}/>
        </g>
      </g>
    }
    if @scene.label is some((first, last)) {
      middle = center_of(first).toward(center_of(last), 0.5)
      <text x={middle.x} y={middle.y + 5.5}>{place.title.name}</text>
    }
  </g>
}

fn askew(square: Square) -> Point {
  center = center_of(square)
  Point { x: center.x + F64(luck(square) % 9 - 4), y: center.y + F64(luck(square) % 7 - 3) }
}
