import ./sketches { atlas_of, bullseye, patches }

// The outer island has 16 squares, its lake 8 and the inner island 1.
fn island_in_a_lake() -> Atlas { Atlas(1).after(patches("##### #~~~# #~#~# #~~~# #####")) }

test "herds grow by one a turn, until their places are full" {
  var atlas = island_in_a_lake(), scores = List<Int>()
  for _ in 0..4 {
    scores.push(score(atlas))
    atlas = atlas.after([])
  }

  expect scores == [1 + 2 + 4, 2 + 4 + 4, 3 + 4 + 4, 3 + 4 + 4]
}

test "when its lake drains, an island's rare animals give way to common ones" {
  drained = island_in_a_lake().after(patches("~", 3, 1))
  expect drained.places.map(place => species_at(place.depth)) == [:herring, :puffin, :puffin]
  expect score(drained) == 2 + 1
}

// From the middle outward, the rings have 1, 8, 16 and then 24 or more squares.
test "all eleven levels are scored and counted" {
  var atlas = atlas_of(bullseye()), scores = List<Int>()
  expect atlas.places.map(place => points_of(place, atlas.turn))
    == [0, 1, 2, 4, 8, 15, 25, 40, 70, 120, 200, 350]
  for _ in 0..5 {
    scores.push(score(atlas))
    atlas = atlas.after([])
  }

  expect scores == [835, 1320, 1605, 1770, 1770]
  expect census(atlas).map(row => row.count) == [4, 4, 4, 4, 4, 4, 4, 4, 3, 2, 1]
}

test "an empty sea is worth nothing, and has nothing to count" {
  expect score(Atlas(1)) == 0 and census(Atlas(1)).is_empty()
}
