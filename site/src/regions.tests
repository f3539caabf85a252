import ./sketches { at, grid_of }

expect Regions(Grid()).count() == 1

test "four squares of land that touch at their corners hold water in" {
  regions = Regions(grid_of(".#. #~# .#."))
  expect regions.count() == 3
  expect regions.squares_in(1) == [at(2, 1), at(1, 2), at(3, 2), at(2, 3)]
  expect regions.squares_in(2) == [at(2, 2)]
}

test "land at the end of one row doesn't join land at the start of the next" {
  regions = Regions(grid_of("....................# #"))
  expect regions.count() == 3
}
