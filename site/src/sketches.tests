// Helpers that let a test draw a map as text.
import random
import ./atlas { Atlas }
import ./cluster { Cluster }
import ./grid { Grid, Patch, Square }

pub fn at(column: Int, row: Int) -> Square {
  grid.square_at(column, row) else panic("that's off the map")
}

pub fn patches(sketch: Str, column: Int = 1, row: Int = 1) -> List<Patch> {
  Cluster(sketch).patches_at(column, row) else panic("the sketch doesn't fit")
}

// The sketch's first square is at column 1 and row 1, just inside the rim.
pub fn grid_of(sketch: Str) -> Grid {
  var drawn = Grid()
  drawn.lay(patches(sketch))
  drawn
}

// Square rings about the middle of the map, alternately land and water, which is as deep as it
// goes.
pub fn bullseye() -> Grid {
  var drawn = Grid()
  for row in 1..=21 {
    for column in 1..=21 {
      if max((row - 11).abs(), (column - 11).abs()) % 2 == 0 {
        drawn.lay(patches("#", column, row))
      }
    }
  }

  drawn
}

// The map with all of its places named in one turn.
pub fn atlas_of(map: Grid) -> Atlas {
  inside =
    List.filled_by(grid.square_count, i => Square(i)).filter(square => not grid.is_rim(square))
  Atlas(1).after(inside.map(square => Patch { square, terrain: map.at(square) }))
}

// Single squares of land or water, anywhere inside the rim.
pub fn specks(edit rng: random.Rng, count: Size) -> List<Patch> {
  var scattered = List<Patch>()
  for _ in 0..count {
    square = at(rng.between(1, 21), rng.between(1, 21))
    scattered.push(Patch { square, terrain: if rng.chance(0.5) { :land } else { :water } })
  }

  scattered
}

// A bullseye with anything from a few specks on it to so many that it's only noise.
pub fn weathered_map(seed: Int) -> Grid {
  var rng = random.new(seed), drawn = bullseye()
  count = rng.below(30).pow(2)
  drawn.lay(specks(edit rng, count))
  drawn
}
