// Helpers that let a test draw a map as text.
import ./cluster { Cluster }
import ./grid { Grid, Patch, Square }

pub fn at(column: Int, row: Int) -> Square {
  grid.square_at(column, row) else panic("that's off the map")
}

pub fn patches(sketch: Str, column: Int = 1, row: Int = 1) -> List<Patch> {
  Cluster(sketch).patches_at(column, row) else panic("the sketch doesn't fit")
}

// The sketch's first square is at column 1 and row 1, just inside the rim.
pub fn grid_of(sketch: Str) -> Grid {
  var drawn = Grid()
  drawn.lay(patches(sketch))
  drawn
}
