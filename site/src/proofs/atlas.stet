// The proof that a place whose squares are unchanged keeps its name.
part of atlas

proof fn unchanged_places_have_no_rivals(atlas: Atlas, changed: Regions) {
  claim every before in 0..atlas.places.size {
    every region in 0..changed.count() {
      every i, place in atlas.places {
        if is_unchanged(atlas.regions, before, changed, region) {
          (place.heir(changed) == region) == (i == before)
        }
      }
    }
  } by {
    only_it_becomes_that_region(atlas, changed, before, region, i)
  }
}

// All of its squares go to that region, and none of any other place's do.
proof fn only_it_becomes_that_region(
  atlas: Atlas,
  changed: Regions,
  before: Size,
  region: Size,
  i: Size,
) {
  require before < atlas.places.size and i < atlas.places.size and region < changed.count()
  require is_unchanged(atlas.regions, before, changed, region)
  claim (atlas.places[i].heir(changed) == region) == (i == before)

  place = atlas.places[i]
  nesting.the_rim_is_sea(changed, 0)
  if i == before {
    first = atlas.regions.firsts[i]
    prove range_list(0, square_count)[first] == first
    prove place.squares.has(first)
    prove place.survivors_in(changed, region) > 0
  } else {
    prove place.survivors_in(changed, region) == 0
  }
}
