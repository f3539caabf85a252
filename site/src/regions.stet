// Divides a grid into regions, each of which is one connected stretch of land or of water.
import ./grid { Grid, Square, square_count }

// Besides its region, a square remembers the way back to that region's first square. That's the
// evidence that the region is all in one piece.
type Mark { region: Int, came_from: Square, steps: Size }

const unmarked = Mark { region: -1, came_from: 0, steps: 0 }

// Regions are numbered from 0, in the reading order of their first squares.
pub type Regions { pub readonly grid: Grid, pub readonly firsts: List<Square>, marks: List<Mark> }
  claim @marks.size == square_count
  claim every square in 0..square_count { 0 <= @marks[square].region < @firsts.size }
  claim every square in 0..square_count { @firsts[@marks[square].region] <= square }
  claim every region, first in @firsts { @marks[first].region == region }
  claim every later in 0..@firsts.size {
    every earlier in 0..later { @firsts[earlier] < @firsts[later] }
  }
  claim every square in 0..square_count { has_spread(@grid, @marks, square) }
  claim every square in 0..square_count {
    square == @firsts[@marks[square].region] or leads_back(@grid, @marks, square)
  }

// Whatever this square joins is in its region.
spec fn has_spread(map: Grid, marks: [Mark], square: Square) -> Bool {
  require marks.size == square_count

  every other in 0..square_count {
    if map.joins(square, other) { marks[other].region == marks[square].region }
  }
}

// This square joins one that's fewer steps from the first square of its region.
spec fn leads_back(map: Grid, marks: [Mark], square: Square) -> Bool {
  require marks.size == square_count

  from = marks[square].came_from
  map.joins(square, from)
    and marks[from].region == marks[square].region
    and marks[from].steps < marks[square].steps
}

pub fn Regions.new(map: Grid) -> Regions {
  claim result.grid == map
  claim terminates

  var marks = List.filled(square_count, unmarked), firsts = List<Square>()
  for next in 0..square_count {
    invariant every region, first in firsts { first < next and marks[first].region == region }

    if marks[next].region >= 0 { continue }
    flood(map, next, firsts.size, edit marks)
    firsts.push(next)
  }

  Regions { grid: map, firsts, marks }
}

spec fn unmarked_count(marks: [Mark]) -> Int { marks.count(mark => mark.region < 0) }

// Marks all that can be reached from `first` as a new region.
fn flood(map: Grid, first: Square, region: Size, edit marks: List<Mark>) {
  proved require marks.size == square_count and marks[first].region < 0
  proved require every square in 0..square_count { marks[square].region < region }
  proved require every square in 0..square_count {
    if marks[square].region >= 0 { has_spread(map, marks, square) }
  }

  claim marks.size == square_count and marks[first].region == region
  claim every square in 0..square_count {
    if marks[square].region >= 0 { has_spread(map, marks, square) }
  }

  claim every square in 0..square_count {
    if marks[square].region == region {
      (old marks)[square].region < 0 and (square == first or leads_back(map, marks, square))
    } else {
      marks[square] == (old marks)[square]
    }
  }

  marks[first] = Mark { region, came_from: first, steps: 0 }
  var waiting: List<Square> = [first]
  while waiting.pop() is some(here) {
    decreases (unmarked_count(marks), waiting.size)
    invariant every square in waiting { marks[square].region == region }

    invariant every square in 0..square_count {
      if marks[square].region >= 0 { waiting.has(square) or has_spread(map, marks, square) }
    }

    waiting.append(spread(map, here, edit marks))
  }
}

// Brings the unmarked squares that `here` joins into its region, and returns them.
fn spread(map: Grid, here: Square, edit marks: List<Mark>) -> List<Square> {
  proved require marks.size == square_count and marks[here].region >= 0
  claim marks.size == square_count
  claim every square in 0..square_count {
    result.has(square) == (map.joins(here, square) and (old marks)[square].region < 0)
  }

  claim every square in 0..square_count {
    if result.has(square) {
      marks[square].region == marks[here].region
        and marks[square].came_from == here
        and marks[square].steps > marks[here].steps
    } else {
      marks[square] == (old marks)[square]
    }
  }

  claim unmarked_count(marks) <= unmarked_count(old marks) - min(1, result.size)

  reached = map.joined_to(here).filter(other => marks[other].region < 0)
  mark = Mark { region: marks[here].region, came_from: here, steps: marks[here].steps + 1 }
  for square in reached { marks[square] = mark }
  reached
}

pub fn Regions.count(self) -> Size { @firsts.size }

pub fn Regions.of(self, square: Square) -> Size {
  claim result < @count()

  @marks[square].region
}

pub fn Regions.squares_in(self, region: Size) -> List<Square> {
  claim result == range_list(0, square_count).filter(square => @of(square) == region)

  var squares = List<Square>()
  for square in 0..square_count {
    if @of(square) == region { squares.push(square) }
  }

  squares
}

// A route never leaves its own kind of terrain, and each of its squares joins the one before.
pub spec fn is_route(map: Grid, route: [Square]) -> Bool {
  route.size > 0 and every i in 1..route.size { map.joins(route[i - 1], route[i]) }
}

// No region is too large: a route leads from its first square to each of the others.
pub spec fn Regions.route_to(self, square: Square) -> [Square] {
  claim is_route(@grid, result)
  claim result[0] == @firsts[@of(square)] and result[result.size - 1] == square
  decreases @marks[square].steps

  if square == @firsts[@of(square)] { return [square] }
  @route_to(@marks[square].came_from) + [square]
}

// No region is too small: there's no route out of it. Nor does one mix land and water.
pub proof fn routes_stay_in_one_region(regions: Regions, route: [Square]) {
  require is_route(regions.grid, route)
  claim every i in 0..route.size { regions.of(route[i]) == regions.of(route[0]) }
  claim every i in 0..route.size { regions.grid.at(route[i]) == regions.grid.at(route[0]) }
}
