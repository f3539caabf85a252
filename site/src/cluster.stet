// A cluster is a few squares of land and water, which are laid on the map as one.
import json { Json }
import ./grid { Patch, Square, Terrain }

pub data Tile { column: Int, row: Int, terrain: Terrain }
pub data Cluster { width: Int, height: Int, tiles: List<Tile> }

// Reads a sketch in which `#` is land, `~` is water and `.` is a gap. Spaces or line breaks
// separate its rows.
pub fn Cluster.new(sketch: Str) -> Cluster {
  rows = sketch.words().list()
  var tiles = List<Tile>()
  for row, marks in rows {
    for column, mark in marks.bytes {
      if mark == '#' { tiles.push(Tile { column, row, terrain: :land }) }
      if mark == '~' { tiles.push(Tile { column, row, terrain: :water }) }
    }
  }

  Cluster { width: rows.map(marks => marks.size).max() else 0, height: rows.size, tiles }
}

// Turns it a quarter of the way round, clockwise.
fn Cluster.turned(self) -> Cluster {
  tiles = @tiles.map(tile => Tile { ..tile, column: @height - 1 - tile.row, row: tile.column })
  Cluster { width: @height, height: @width, tiles }
}

fn Cluster.flipped(self) -> Cluster {
  tiles = @tiles.map(tile => Tile { ..tile, column: @width - 1 - tile.column })
  Cluster { width: @width, height: @height, tiles }
}

pub type QuarterTurns = Int where 0 <= it < 4

// The way that a cluster is held. It's flipped first, and then turned.
pub data Pose is Json { turns: QuarterTurns = 0, is_flipped: Bool = false }

pub fn Pose.turned(self) -> Pose { Pose { ..self, turns: (@turns + 1) % 4 } }

// A mirror reverses the turns too, so that left and right swap as the player sees them.
pub fn Pose.flipped(self) -> Pose {
  Pose { turns: (4 - @turns) % 4, is_flipped: not @is_flipped }
}

// Each of the upright cluster's tiles is where the pose takes it, and there are no others.
pub spec fn is_posed(held: Cluster, upright: Cluster, pose: Pose) -> Bool {
  held.tiles.size == upright.tiles.size and every i, tile in upright.tiles {
    from_left = if pose.is_flipped { upright.width - 1 - tile.column } else { tile.column }
    (from_right, from_bottom) = (upright.width - 1 - from_left, upright.height - 1 - tile.row)
    moved = held.tiles[i]
    moved.terrain == tile.terrain
      and (moved.column, moved.row) == match pose.turns {
        0 => (from_left, tile.row)
        1 => (from_bottom, from_left)
        2 => (from_right, from_bottom)
        else => (tile.row, from_right)
      }
  }
}

pub fn Cluster.posed(self, pose: Pose) -> Cluster {
  claim is_posed(result, self, pose)
  claim (result.width, result.height)
    == if pose.turns % 2 == 0 { (@width, @height) } else { (@height, @width) }

  var posed = if pose.is_flipped { @flipped() } else { self }
  for _ in 0..pose.turns { posed = posed.turned() }
  posed
}

// The column and the row are those of the cluster's top left corner.
pub spec fn Tile.lands_on(self, square: Square, column: Int, row: Int) -> Bool {
  grid.column_of(square) == column + @column and grid.row_of(square) == row + @row
}

pub spec fn Cluster.fits_at(self, column: Int, row: Int) -> Bool {
  every tile in @tiles { grid.is_inside_rim(column + tile.column, row + tile.row) }
}

// There's one patch for each tile, of its terrain and on the square where it lands.
pub spec fn Cluster.covers(self, patches: [Patch], column: Int, row: Int) -> Bool {
  patches.size == @tiles.size and every i, tile in @tiles {
    tile.lands_on(patches[i].square, column, row) and patches[i].terrain == tile.terrain
  }
}

// Returns what the cluster covers when its top left corner is at this column and row, or none if
// any of it would be on the rim or off the map.
pub fn Cluster.patches_at(self, column: Int, row: Int) -> List<Patch>? {
  claim (result is not none) == @fits_at(column, row)
  claim if result is some(patches) { @covers(patches, column, row) }

  // The column and the row may come from saved text, and so be anything.
  claim never panics

  var patches = List<Patch>()
  for tile in @tiles {
    square = try grid.square_at(try column.checked_add(tile.column), try row.checked_add(tile.row))
    if grid.is_rim(square) { return none }
    patches.push(Patch { square, terrain: tile.terrain })
  }

  patches
}
