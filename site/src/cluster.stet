// A cluster is a few squares of land and water, which are laid on the map as one.
import json { Json }
import ./grid { Patch, Terrain }

pub data Tile { column: Int, row: Int, terrain: Terrain }
pub data Cluster { width: Int, height: Int, tiles: List<Tile> }

// Reads a sketch in which `#` is land, `~` is water and `.` is a gap. Spaces or line breaks
// separate its rows.
pub fn Cluster.new(sketch: Str) -> Cluster {
  rows = sketch.words().list()
  var tiles = List<Tile>()
  for row, marks in rows {
    for column, mark in marks.bytes {
      if mark == '#' { tiles.push(Tile { column, row, terrain: :land }) }
      if mark == '~' { tiles.push(Tile { column, row, terrain: :water }) }
    }
  }

  Cluster { width: rows.map(marks => marks.size).max() else 0, height: rows.size, tiles }
}

// Turns it a quarter of the way round, clockwise.
fn Cluster.turned(self) -> Cluster {
  tiles = @tiles.map(tile => Tile { ..tile, column: @height - 1 - tile.row, row: tile.column })
  Cluster { width: @height, height: @width, tiles }
}

fn Cluster.flipped(self) -> Cluster {
  tiles = @tiles.map(tile => Tile { ..tile, column: @width - 1 - tile.column })
  Cluster { width: @width, height: @height, tiles }
}

pub type QuarterTurns = Int where 0 <= it < 4

// The way that a cluster is held. It's flipped first, and then turned.
pub data Pose is Json { turns: QuarterTurns = 0, is_flipped: Bool = false }

pub fn Pose.turned(self) -> Pose { Pose { ..self, turns: (@turns + 1) % 4 } }

// A mirror reverses the turns too, so that left and right swap as the player sees them.
pub fn Pose.flipped(self) -> Pose {
  Pose { turns: (4 - @turns) % 4, is_flipped: not @is_flipped }
}

pub fn Cluster.posed(self, pose: Pose) -> Cluster {
  var posed = if pose.is_flipped { @flipped() } else { self }
  for _ in 0..pose.turns { posed = posed.turned() }
  posed
}

// Returns what the cluster covers when its top left corner is at this column and row, or none if
// any of it would be on the rim or off the map.
pub fn Cluster.patches_at(self, column: Int, row: Int) -> List<Patch>? {
  var patches = List<Patch>()
  for tile in @tiles {
    square = try grid.square_at(try column.checked_add(tile.column), try row.checked_add(tile.row))
    if grid.is_rim(square) { return none }
    patches.push(Patch { square, terrain: tile.terrain })
  }

  patches
}
