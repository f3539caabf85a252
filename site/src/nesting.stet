// Which region lies inside which.
import ./grid { Square, Terrain, share_edge, side, square_count }
import ./regions { Regions, is_route, routes_stay_in_one_region }

part proofs/nesting

// The first square is on the rim, so the sea is always the first region.
pub const sea = 0

// Each level takes a ring of squares, and this many fit inside the rim.
pub const max_depth = side / 2

// The sea is at depth 0, an island in it at 1, a lake on that island at 2, and so on.
pub type Depth = Int where 0 <= it <= max_depth

pub fn terrain_of(regions: Regions, region: Size) -> Terrain {
  require region < regions.count()

  regions.grid.at(regions.firsts[region])
}

// Nothing inside a region can be higher on the map than that region's first square, so the square
// just above that one belongs to whatever surrounds it.
pub fn parent_of(regions: Regions, region: Size) -> Size? {
  require region < regions.count()

  // Everything but the sea has a parent. That comes earlier, so a line of parents ends at the sea.
  claim (result is none) == (region == sea)
  claim if result is some(parent) { parent < region }

  // An island is in water, and a lake is on land.
  claim if result is some(parent) { terrain_of(regions, parent) != terrain_of(regions, region) }

  if region == sea { return none }
  first = regions.firsts[region]
  proof the_rim_is_sea(regions, first)
  proof a_region_has_one_terrain(regions, first - side)
  regions.of(first - side)
}

pub spec fn ancestor_count(regions: Regions, region: Size) -> Int {
  require region < regions.count()
  claim result >= 0
  decreases region

  if parent_of(regions, region) is some(parent) { 1 + ancestor_count(regions, parent) } else { 0 }
}

pub fn depth_of(regions: Regions, region: Size) -> Depth {
  require region < regions.count()
  claim result == ancestor_count(regions, region)
  claim terminates
  decreases region

  if parent_of(regions, region) is some(parent) { 1 + depth_of(regions, parent) } else { 0 }
}

// The sea is the water that reaches the edge of the map, all the way round.
pub proof fn the_rim_is_sea(regions: Regions, square: Square) {
  claim if grid.is_rim(square) { regions.of(square) == sea }
  decreases square

  if square >= 1 { the_rim_is_sea(regions, square - 1) }
  if square >= side { the_rim_is_sea(regions, square - side) }
}

// There's only one parent to be had: everything else on a place's shores is one of its children.
pub proof fn every_shore_is_between_parent_and_child(regions: Regions, a: Square, b: Square) {
  require share_edge(a, b) and regions.of(a) != regions.of(b)
  claim are_parent_and_child(regions, regions.of(a), regions.of(b))

  shore = Shore { one: regions.of(a), other: regions.of(b) }
  if not are_parent_and_child(regions, shore.one, shore.other) {
    strangers_enclose_nothing(regions, shore, a)
    strangers_enclose_nothing(regions, shore, b)
    only_a_crossing_changes_sides(regions, shore, a, b)
  }
}

// A parent really does surround its child. Any journey from a place to the edge of the map, over
// land and water alike, passes through that place's parent.
pub proof fn the_way_out_is_through_the_parent(regions: Regions, journey: [Square]) {
  require journey.size > 0 and regions.of(journey[0]) != sea
  require every i in 1..journey.size { share_edge(journey[i - 1], journey[i]) }
  require grid.is_rim(journey[journey.size - 1])
  claim any square in journey {
    regions.of(square) == parent_of(regions, regions.of(journey[0]))
  }

  leaving_meets_the_parent(regions, regions.of(journey[0]), journey, 0)
}

pub proof fn nothing_is_deeper_than_max_depth(regions: Regions, region: Size) {
  require region < regions.count()
  claim ancestor_count(regions, region) <= max_depth

  depth_is_limited_by_the_rim(regions, regions.firsts[region])
}

spec fn are_parent_and_child(regions: Regions, a: Size, b: Size) -> Bool {
  require a < regions.count() and b < regions.count()

  parent_of(regions, a) == b or parent_of(regions, b) == a
}
