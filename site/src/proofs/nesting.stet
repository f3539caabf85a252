// The proof that regions nest, which is the Jordan curve theorem for this grid.
//
// Take the shore between two regions. Call a square enclosed by it if a line from there to the top
// of the map crosses that shore an odd number of times. A step changes that just when it crosses
// the shore, so each region is wholly enclosed or wholly not. If neither of the two were the
// other's parent, every region would be on the same side as its parent, and so as the sea. Yet
// those two are on opposite sides.
part of nesting

spec data Shore { one: Size, other: Size }

spec fn crosses(regions: Regions, shore: Shore, a: Square, b: Square) -> Bool {
  (from, to) = (regions.of(a), regions.of(b))
  from != to
    and ((from == shore.one and to == shore.other) or (from == shore.other and to == shore.one))
}

spec fn is_enclosed(regions: Regions, shore: Shore, square: Square) -> Bool {
  decreases square

  if square < side { return false }
  is_enclosed(regions, shore, square - side) != crosses(regions, shore, square - side, square)
}

spec fn changes_sides(regions: Regions, shore: Shore, a: Square, b: Square) -> Bool {
  is_enclosed(regions, shore, a) != is_enclosed(regions, shore, b)
}

proof fn a_region_has_one_terrain(regions: Regions, square: Square) {
  claim regions.grid.at(square) == terrain_of(regions, regions.of(square))

  routes_stay_in_one_region(regions, regions.route_to(square))
}

// A shore has no loose ends, since a walk round any four squares crosses it an even number of
// times. This is the step that would fail if land didn't join at corners.
proof fn a_shore_has_no_ends(regions: Regions, shore: Shore, top_left: Square) {
  require top_left + side + 1 < square_count

  spec (a, b, c, d) = (top_left, top_left + 1, top_left + side, top_left + side + 1)
  claim (crosses(regions, shore, a, b) != crosses(regions, shore, c, d))
    == (crosses(regions, shore, a, c) != crosses(regions, shore, b, d))

  // Each of the four squares has its region's terrain, which settles which of them join.
  a_region_has_one_terrain(regions, a)
  a_region_has_one_terrain(regions, b)
  a_region_has_one_terrain(regions, c)
  a_region_has_one_terrain(regions, d)
}

proof fn stepping_right(regions: Regions, shore: Shore, square: Square) {
  require square + 1 < square_count
  claim changes_sides(regions, shore, square, square + 1)
    == crosses(regions, shore, square, square + 1)
  decreases square

  if square >= side {
    stepping_right(regions, shore, square - side)

    // This carries what holds in the row above down to this one.
    a_shore_has_no_ends(regions, shore, square - side)
  }
}

proof fn only_a_crossing_changes_sides(regions: Regions, shore: Shore, a: Square, b: Square) {
  require share_edge(a, b)
  claim changes_sides(regions, shore, a, b) == crosses(regions, shore, a, b)

  stepping_right(regions, shore, min(a, b))
}

proof fn joined_squares_are_on_one_side(regions: Regions, shore: Shore, a: Square, b: Square) {
  require regions.grid.joins(a, b)
  claim not changes_sides(regions, shore, a, b)

  if share_edge(a, b) {
    only_a_crossing_changes_sides(regions, shore, a, b)
  } else {
    between = if a < b { a + side } else { a - side }

    // Going round by the square between them crosses the shore twice or not at all.
    only_a_crossing_changes_sides(regions, shore, a, between)
    only_a_crossing_changes_sides(regions, shore, between, b)
  }
}

proof fn a_route_is_on_one_side(regions: Regions, shore: Shore, route: [Square], end: Int) {
  require is_route(regions.grid, route) and 0 <= end < route.size
  claim not changes_sides(regions, shore, route[0], route[end])

  if end > 0 {
    a_route_is_on_one_side(regions, shore, route, end - 1)
    joined_squares_are_on_one_side(regions, shore, route[end - 1], route[end])
  }
}

proof fn strangers_enclose_nothing(regions: Regions, shore: Shore, square: Square) {
  require shore.one < regions.count() and shore.other < regions.count()
  require not are_parent_and_child(regions, shore.one, shore.other)
  claim not is_enclosed(regions, shore, square)
  decreases square

  route = regions.route_to(square)
  a_route_is_on_one_side(regions, shore, route, route.size - 1)
  if route[0] >= side {
    the_rim_is_sea(regions, 0)
    strangers_enclose_nothing(regions, shore, route[0] - side)
  }
}

spec fn is_within(regions: Regions, inner: Size, outer: Size) -> Bool {
  require inner < regions.count()
  decreases inner

  inner == outer
    or (parent_of(regions, inner) is some(parent) and is_within(regions, parent, outer))
}

proof fn leaving_meets_the_parent(regions: Regions, place: Size, journey: [Square], from: Int) {
  require sea < place < regions.count() and 0 <= from < journey.size
  require is_within(regions, regions.of(journey[from]), place)
  require every i in 1..journey.size { share_edge(journey[i - 1], journey[i]) }
  require grid.is_rim(journey[journey.size - 1])
  claim any square in journey { regions.of(square) == parent_of(regions, place) }
  decreases journey.size - from

  the_rim_is_sea(regions, journey[from])
  (here, next) = (journey[from], journey[from + 1])
  if is_within(regions, regions.of(next), place) {
    leaving_meets_the_parent(regions, place, journey, from + 1)
  } else {
    every_shore_is_between_parent_and_child(regions, here, next)
  }
}

// A step goes at most one level deeper, and no square is more than `max_depth` steps from the top
// row or the bottom one.
proof fn depth_is_limited_by_the_rim(regions: Regions, square: Square) {
  spec to_rim = min(square / side, side - 1 - square / side)
  claim ancestor_count(regions, regions.of(square)) <= to_rim

  decreases min(square / side, side - 1 - square / side)

  the_rim_is_sea(regions, square)
  if to_rim > 0 {
    outward = if square / side <= max_depth { square - side } else { square + side }
    depth_is_limited_by_the_rim(regions, outward)
    if regions.of(outward) != regions.of(square) {
      every_shore_is_between_parent_and_child(regions, square, outward)
    }
  }
}
