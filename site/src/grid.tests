import ./sketches { at, grid_of, patches }

test "where land and water cross at a corner, only the land joins" {
  crossing = grid_of("#~ ~#")
  expect crossing.joins(at(1, 1), at(2, 2))
  expect not crossing.joins(at(2, 1), at(1, 2))
  expect crossing.joined_to(at(2, 1)) == [at(2, 0), at(3, 1)]
}

test "a cluster replaces what it covers, and leaves its gaps alone" {
  var map = grid_of("###~")
  map.lay(patches("~.##"))
  expect [1, 2, 3, 4].map(column => map.at(at(column, 1))) == [:water, :land, :land, :land]
}
