// The map with its places named.
import ./grid { Grid, Patch, Square, square_count }
import ./names
import ./nesting { Depth, sea }
import ./place { Place, Title, keepers }
import ./regions { Regions }

part proofs/atlas

pub type Atlas {
  pub readonly regions: Regions,
  pub readonly places: List<Place>,
  pub readonly turn: Size,
  seed: Int,
  next_id: Size,
}
  // There's one place for each region, with that region's squares, parent and depth.
  claim @places.size == @regions.count() and @places.size > 0
  claim every region, place in @places { describes(place, @regions, region) }
  // No title belongs to two places.
  claim every i, a in @places {
    every j, b in @places { i == j or a.title.id != b.title.id }
  }
  claim every place in @places { place.title.id < @next_id and place.title.named_on <= @turn }
  // Ids go by age.
  claim every a in @places {
    every b in @places {
      if a.title.named_on < b.title.named_on { a.title.id < b.title.id }
    }
  }

spec fn describes(place: Place, regions: Regions, region: Size) -> Bool {
  require region < regions.count()

  place.parent == nesting.parent_of(regions, region)
    and place.depth == nesting.ancestor_count(regions, region)
    and place.terrain == nesting.terrain_of(regions, region)
    and place.squares == range_list(0, square_count).filter(square => regions.of(square) == region)
}

fn survey(regions: Regions, region: Size, take title: Title) -> Place {
  require region < regions.count()
  claim describes(result, regions, region) and result.title == title

  Place {
    title,
    terrain: nesting.terrain_of(regions, region),
    depth: nesting.depth_of(regions, region),
    parent: nesting.parent_of(regions, region),
    squares: regions.squares_in(region),
  }
}

// An empty sea. The seed chooses the names of the places to come.
pub fn Atlas.new(seed: Int) -> Atlas {
  regions = Regions(Grid())
  proof if regions.count() > 1 { prove nesting.parent_of(regions, 1) is none }
  the_sea = survey(regions, regions.of(0), Title { id: 0, name: names.sea_name, named_on: 0 })
  Atlas { regions, places: [the_sea], turn: 0, seed, next_id: 1 }
}

// Returns the atlas as it would be one turn later, with these patches laid.
pub fn Atlas.after(self, patches: [Patch]) -> Atlas {
  // The new map is the old one with just these patches on it.
  claim grid.is_patched(result.regions.grid, @regions.grid, patches)

  // When places merge, the larger keeps its name, with age breaking ties.
  claim every place in @places {
    if place.heir(result.regions) is some(heir) {
      any kept in @places {
        kept.survivors_in(result.regions, heir) > 0
          and result.places[heir].title == kept.title
          and may_keep_its_name(kept, place)
      }
    }
  }

  // A place gets a new name just when it holds no old place's largest piece.
  claim every region, place in result.places {
    (place.title.id < @next_id) == any was in @places { was.heir(result.regions) == region }
  }

  // Of the rest, each old place takes the one with most of its squares that no greater place took.
  claim every i, was in @places {
    every region in 0..result.places.size { has_had_its_turn(was, region, self, result) }
  } by {
    the_keeper_came_first(self, result, i, region)
  }

  // A place that loses its name is never outlasted by a lesser one that any piece of it has joined.
  claim every was in @places {
    if every place in result.places { place.title.id != was.title.id } {
      every region, place in result.places {
        every kept in @places {
          if place.title == kept.title and was.survivors_in(result.regions, region) > 0 {
            may_keep_its_name(kept, was)
          }
        }
      }
    }
  }

  // A new place is younger than all those before it.
  claim result.turn == @turn + 1
  claim every place in result.places {
    (place.title.id >= @next_id) == (place.title.named_on == result.turn)
  }

  // Of the places that are named together, the first in reading order is the older.
  claim every i, a in result.places {
    every j, b in result.places {
      if a.title.named_on == result.turn and b.title.named_on == result.turn {
        is_older(a.title, b.title) == (result.regions.firsts[i] < result.regions.firsts[j])
      }
    }
  }

  // Nothing ever takes the sea's name away.
  claim result.places[sea].title == @places[sea].title

  // A title never jumps to an unrelated place, and one that's been lost never comes back.
  claim result.next_id >= @next_id
  claim every region, place in result.places {
    place.title.id >= @next_id or any was in @places {
      was.title == place.title and was.survivors_in(result.regions, region) > 0
    }
  }

  // A place that still has just the same squares of land or water is never renamed.
  claim every before, was in @places {
    every region, place in result.places {
      if is_unchanged(@regions, before, result.regions, region) { place.title == was.title }
    }
  }

  var map = copy @regions.grid
  map.lay(patches)
  regions = Regions(map)
  proof the_sea_survives(self, regions)
  proof unchanged_places_have_no_rivals(self, regions)
  (titles, next_id) = @titles_for(regions)
  places = List.filled_by(regions.count(), region => survey(regions, region, titles[region]))
  Atlas { regions, places, turn: @turn + 1, seed: @seed, next_id }
}

spec fn is_unchanged(regions: Regions, before: Size, changed: Regions, region: Size) -> Bool {
  every square in 0..square_count {
    is_in_it = regions.of(square) == before
    is_in_it == (changed.of(square) == region)
      and (not is_in_it or changed.grid.at(square) == regions.grid.at(square))
  }
}

spec fn is_older(a: Title, b: Title) -> Bool {
  a.named_on < b.named_on or (a.named_on == b.named_on and a.id < b.id)
}

spec fn may_keep_its_name(kept: Place, rival: Place) -> Bool {
  is_larger = kept.squares.size > rival.squares.size
  wins_a_tie = kept.squares.size == rival.squares.size and is_older(kept.title, rival.title)
  kept.title == rival.title
    or kept.parent is none
    or (rival.parent is not none and (is_larger or wins_a_tie))
}

// If it could have had this region, then it took one at least as good, or a greater place got there
// first. The sea has no choice to make.
spec fn has_had_its_turn(was: Place, region: Size, before: Atlas, after: Atlas) -> Bool {
  require region < after.places.size

  title = after.places[region].title
  could_have_it = title.id < before.next_id and was.survivors_in(after.regions, region) > 0
  has_as_good = any chosen, own in after.places {
    own.title == was.title and was.prefers(after.regions, chosen, region)
  }

  was_taken = any kept in before.places {
    kept.title == title and kept.title != was.title and may_keep_its_name(kept, was)
  }

  was.parent is none or not could_have_it or has_as_good or was_taken
}

// Of the places whose largest pieces meet in one region, it's the greatest.
spec fn wins_its_merger(place: Place, atlas: Atlas, changed: Regions) -> Bool {
  place.heir(changed) is not none and every rival in atlas.places {
    if rival.heir(changed) == place.heir(changed) { may_keep_its_name(place, rival) }
  }
}

// If just the winners of those mergers kept their names, none would outlast a greater place.
spec fn largest_pieces_suffice(atlas: Atlas, changed: Regions) -> Bool {
  every winner in atlas.places {
    every loser in atlas.places {
      if wins_its_merger(winner, atlas, changed)
          and not wins_its_merger(loser, atlas, changed)
          and winner.heir(changed) is some(heir)
          and loser.survivors_in(changed, heir) > 0 {
        may_keep_its_name(winner, loser)
      }
    }
  }
}

// In such a turn, no name goes to a lesser piece: every winner has the region with its largest.
pub proof fn names_stay_with_largest_pieces(atlas: Atlas, patches: [Patch], i: Size) {
  require i < atlas.places.size

  spec after = atlas.after(patches)
  spec winner = atlas.places[i]

  require largest_pieces_suffice(atlas, after.regions)
    and wins_its_merger(winner, atlas, after.regions)

  claim winner.heir(after.regions) is some(heir) and after.places[heir].title == winner.title

  decreases (if winner.is_sea() { 0 } else { 1 }, square_count - winner.area(), winner.title.id)

  region = winner.heir(after.regions) else return
  holder = atlas.region_of(after.places[region].title.id) else return
  if holder != i { names_stay_with_largest_pieces(atlas, patches, holder) }
}

// Returns each region's title, which is either inherited or new, and the next id that's unused.
fn Atlas.titles_for(self, regions: Regions) -> (List<Title>, Size) {
  claim result.0.size == regions.count() and result.1 >= @next_id
  claim every region, title in result.0 {
    if keepers(@places, regions)[region] is some(kept) {
      title == @places[kept].title
    } else {
      @next_id <= title.id < result.1 and title.named_on == @turn + 1
    }
  }

  claim every i, a in result.0 {
    every j, b in result.0 { i == j or a.id != b.id }
  }

  claim every i, a in result.0 {
    every j, b in result.0 {
      if i < j and b.id >= @next_id { a.id < b.id }
    }
  }

  var titles = List<Title>(), next_id = @next_id
  for region, keeper in keepers(@places, regions) {
    if keeper is some(kept) {
      titles.push(@places[kept].title)
    } else {
      name = names.make_up(@seed, next_id, nesting.depth_of(regions, region))
      titles.push(Title { id: next_id, name, named_on: @turn + 1 })
      next_id += 1
    }
  }

  (titles, next_id)
}

pub fn Atlas.place_at(self, square: Square) -> read Place { @places[@regions.of(square)] }

pub fn Atlas.find(self, id: Size) -> read Place? {
  @places.first_where(place => place.title.id == id)
}

pub fn Atlas.region_of(self, id: Size) -> Size? {
  @places.find_where(place => place.title.id == id)
}

pub fn Atlas.parent_of(self, place: Place) -> read Place? { @places[try place.parent] }

// Of the deepest places, this is the largest.
pub fn Atlas.deepest(self) -> read Place {
  claim @places.has(result)
  claim every place in @places {
    place.depth < result.depth or (place.depth == result.depth and place.area() <= result.area())
  }

  @places.max_by(place => (place.depth, place.area())) else panic("there's always the sea")
}

pub fn Atlas.children_of(self, region: Size) -> List<Size> {
  claim every child, place in @places { result.has(child) == (place.parent == region) }

  var children = List<Size>()
  for child, place in @places {
    if place.parent == region { children.push(child) }
  }

  children
}
