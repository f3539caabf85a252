import ./sketches { patches }

// The outer island has 16 squares, its lake 8 and the inner island 1.
fn island_in_a_lake() -> Atlas { Atlas(1).after(patches("##### #~~~# #~#~# #~~~# #####")) }

test "herds grow by one a turn, until their places are full" {
  var atlas = island_in_a_lake(), scores = List<Int>()
  for _ in 0..4 {
    scores.push(score(atlas))
    atlas = atlas.after([])
  }

  expect scores == [1 + 2 + 4, 2 + 4 + 4, 3 + 4 + 4, 3 + 4 + 4]
}

test "when its lake drains, an island's rare animals give way to common ones" {
  drained = island_in_a_lake().after(patches("~", 3, 1))
  expect drained.places.map(place => species_at(place.depth)) == [:herring, :puffin, :puffin]
  expect score(drained) == 2 + 1
}
