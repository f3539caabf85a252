// The map's squares, and the rule for which of them join.

pub const side = 23
pub const square_count = side * side

// Squares are numbered in reading order, so the one above a square is `square - side`.
pub type Square = Int where 0 <= it < square_count
pub type Terrain = water | land

pub fn column_of(square: Square) -> Int { square % side }
pub fn row_of(square: Square) -> Int { square / side }

pub fn square_at(column: Int, row: Int) -> Square? {
  claim (result is not none) == (0 <= column < side and 0 <= row < side)
  claim if result is some(square) { column_of(square) == column and row_of(square) == row }

  if 0 <= column < side and 0 <= row < side { row * side + column } else { none }
}

pub fn nearest_square(column: Int, row: Int) -> Square {
  row.clamp(0, side - 1) * side + column.clamp(0, side - 1)
}

pub spec fn is_inside_rim(column: Int, row: Int) -> Bool {
  1 <= column <= side - 2 and 1 <= row <= side - 2
}

// The outermost squares stand for the open sea, which goes on beyond the map.
pub fn is_rim(square: Square) -> Bool {
  claim result == not is_inside_rim(column_of(square), row_of(square))

  square < side or square >= square_count - side or square % side == 0 or square % side == side - 1
}

// This counts the end of one row as next to the start of the row below. Both are open sea, and so
// are joined in any case.
pub fn share_edge(a: Square, b: Square) -> Bool {
  b == a + 1 or b == a - 1 or b == a + side or b == a - side
}

pub fn share_corner(a: Square, b: Square) -> Bool {
  b == a + side + 1 or b == a + side - 1 or b == a - side + 1 or b == a - side - 1
}

// Every claim about joining or surrounding rests on those two, so this says what they mean on the
// map. It leaves out only a pair that's both on the rim, and so both in the sea.
pub proof fn neighbors_are_as_drawn(a: Square, b: Square) {
  require not (is_rim(a) and is_rim(b))

  spec (across, down) = ((column_of(a) - column_of(b)).abs(), (row_of(a) - row_of(b)).abs())
  claim share_edge(a, b) == (across + down == 1)
  claim share_corner(a, b) == (across == 1 and down == 1)
}

// One square's worth of a cluster that's being laid on the map.
pub data Patch { square: Square, terrain: Terrain } where not is_rim(square)

pub type Grid { terrain: List<Terrain> }
  claim @terrain.size == square_count
  // Nothing is ever built on the rim.
  claim every square in 0..square_count {
    if is_rim(square) { @terrain[square] == :water }
  }

pub fn Grid.new() -> Grid { Grid { terrain: List.filled(square_count, Terrain.water) } }

pub fn Grid.at(self, square: Square) -> Terrain { @terrain[square] }

pub fn Grid.joins(self, a: Square, b: Square) -> Bool {
  // Land joins at corners, water joins only along edges, and neither joins the other.
  claim result == match (@at(a), @at(b)) {
    (:land, :land) => share_edge(a, b) or share_corner(a, b)
    (:water, :water) => share_edge(a, b)
    else => false
  }

  @at(a) == @at(b) and (share_edge(a, b) or (@at(a) == :land and share_corner(a, b)))
}

pub fn Grid.joined_to(self, square: Square) -> List<Square> {
  claim every other in result { @joins(square, other) }
  claim every other in 0..square_count {
    if @joins(square, other) { result.has(other) }
  }

  var joined = List<Square>()
  for step in [-side - 1, -side, -side + 1, -1, 1, side - 1, side, side + 1] {
    if Square.of(square + step) is some(other) and @joins(square, other) { joined.push(other) }
  }

  joined
}

// Each patch replaces whatever was on its square, and nothing else changes.
pub spec fn is_patched(after: Grid, before: Grid, patches: [Patch]) -> Bool {
  every square in 0..square_count {
    if patches.any(patch => patch.square == square) {
      any patch in patches { patch.square == square and after.at(square) == patch.terrain }
    } else {
      after.at(square) == before.at(square)
    }
  }
}

pub fn Grid.lay(edit self, patches: [Patch]) {
  claim is_patched(self, old self, patches)

  for patch in patches { @terrain[patch.square] = patch.terrain }
}
