// The lemmas for what `Atlas.after` claims about names.
part of atlas

proof fn the_sea_survives(atlas: Atlas, changed: Regions) {
  claim atlas.places[sea].survivors_in(changed, sea) > 0

  nesting.the_rim_is_sea(changed, 0)
  prove range_list(0, square_count)[0] == 0
  prove atlas.places[sea].squares.has(0)
}

proof fn unchanged_places_have_no_rivals(atlas: Atlas, changed: Regions) {
  claim every before in 0..atlas.places.size {
    every region in 0..changed.count() {
      every i, place in atlas.places {
        if is_unchanged(atlas.regions, before, changed, region) {
          (place.heir(changed) == region) == (i == before)
            and (place.survivors_in(changed, region) > 0) == (i == before)
        }
      }
    }
  } by {
    only_it_becomes_that_region(atlas, changed, before, region, i)
  }
}

// All of its squares go to that region, and none of any other place's do.
proof fn only_it_becomes_that_region(
  atlas: Atlas,
  changed: Regions,
  before: Size,
  region: Size,
  i: Size,
) {
  require before < atlas.places.size and i < atlas.places.size and region < changed.count()
  require is_unchanged(atlas.regions, before, changed, region)
  claim (atlas.places[i].heir(changed) == region) == (i == before)
  claim (atlas.places[i].survivors_in(changed, region) > 0) == (i == before)

  place = atlas.places[i]
  nesting.the_rim_is_sea(changed, 0)
  if i == before {
    first = atlas.regions.firsts[i]
    prove range_list(0, square_count)[first] == first
    prove place.survivors_in(changed, region) > 0
  } else {
    prove place.survivors_in(changed, region) == 0
  }
}

// This restates what `keepers` claims of positions, in terms of titles.
proof fn the_keeper_came_first(before: Atlas, after: Atlas, i: Size, region: Size) {
  spec chosen = keepers(before.places, after.regions)

  require i < before.places.size and region < chosen.size and chosen.size == after.places.size
  require every other, place in after.places {
    if chosen[other] is some(kept) {
      place.title == before.places[kept].title
    } else {
      place.title.id >= before.next_id
    }
  }

  claim has_had_its_turn(before.places[i], region, before, after)

  was = before.places[i]
  if chosen[region] is some(kept) and not was.outranks(before.places[kept]) {
    prove may_keep_its_name(before.places[kept], was)
  }
}
