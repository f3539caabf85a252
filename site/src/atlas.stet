// The map with its places named.
import ./grid { Grid, Patch, Square, square_count }
import ./names
import ./nesting { Depth, sea }
import ./place { Place, Title, keeper }
import ./regions { Regions }

part proofs/atlas

pub type Atlas {
  pub readonly regions: Regions,
  pub readonly places: List<Place>,
  pub readonly turn: Size,
  seed: Int,
  next_id: Size,
}
  // There's one place for each region, with that region's squares, parent and depth.
  claim @places.size == @regions.count() and @places.size > 0
  claim every region, place in @places { describes(place, @regions, region) }
  // No title belongs to two places.
  claim every i, a in @places {
    every j, b in @places { i == j or a.title.id != b.title.id }
  }
  claim every place in @places { place.title.id < @next_id and place.title.named_on <= @turn }
  // Ids go by age.
  claim every a in @places {
    every b in @places {
      if a.title.named_on < b.title.named_on { a.title.id < b.title.id }
    }
  }

spec fn describes(place: Place, regions: Regions, region: Size) -> Bool {
  require region < regions.count()

  place.parent == nesting.parent_of(regions, region)
    and place.depth == nesting.ancestor_count(regions, region)
    and place.terrain == nesting.terrain_of(regions, region)
    and place.squares == range_list(0, square_count).filter(square => regions.of(square) == region)
}

fn survey(regions: Regions, region: Size, take title: Title) -> Place {
  require region < regions.count()
  claim describes(result, regions, region) and result.title == title

  Place {
    title,
    terrain: nesting.terrain_of(regions, region),
    depth: nesting.depth_of(regions, region),
    parent: nesting.parent_of(regions, region),
    squares: regions.squares_in(region),
  }
}

// An empty sea. The seed chooses the names of the places to come.
pub fn Atlas.new(seed: Int) -> Atlas {
  regions = Regions(Grid())
  proof if regions.count() > 1 { prove nesting.parent_of(regions, 1) is none }
  the_sea = survey(regions, regions.of(0), Title { id: 0, name: names.sea_name, named_on: 0 })
  Atlas { regions, places: [the_sea], turn: 0, seed, next_id: 1 }
}

// Returns the atlas as it would be one turn later, with these patches laid.
pub fn Atlas.after(self, patches: [Patch]) -> Atlas {
  // The new map is the old one with just these patches on it.
  claim grid.is_patched(result.regions.grid, @regions.grid, patches)

  // When places merge, the larger keeps its name, with age breaking ties.
  claim every place in @places {
    if place.heir(result.regions) is some(heir) {
      any kept in @places {
        kept.heir(result.regions) == heir
          and result.places[heir].title == kept.title
          and may_keep_its_name(kept, place)
      }
    }
  }

  // A place that loses its name is never outlasted by a lesser one that any piece of it has joined.
  claim every was in @places {
    if every place in result.places { place.title.id != was.title.id } {
      every region, place in result.places {
        every kept in @places {
          if place.title == kept.title and was.survivors_in(result.regions, region) > 0 {
            may_keep_its_name(kept, was)
          }
        }
      }
    }
  }

  // A new place is younger than all those before it.
  claim result.turn == @turn + 1
  claim every place in result.places {
    (place.title.id >= @next_id) == (place.title.named_on == result.turn)
  }

  // Of the places that are named together, the first in reading order is the older.
  claim every i, a in result.places {
    every j, b in result.places {
      if a.title.named_on == result.turn and b.title.named_on == result.turn {
        is_older(a.title, b.title) == (result.regions.firsts[i] < result.regions.firsts[j])
      }
    }
  }

  // Nothing ever takes the sea's name away.
  claim result.places[sea].title == @places[sea].title

  // A title never jumps to an unrelated place, and one that's been lost never comes back.
  claim result.next_id >= @next_id
  claim every region, place in result.places {
    place.title.id >= @next_id or any was in @places {
      was.title == place.title and was.heir(result.regions) == region
    }
  }

  // A place that still has just the same squares of land or water is never renamed.
  claim every before, was in @places {
    every region, place in result.places {
      if is_unchanged(@regions, before, result.regions, region) { place.title == was.title }
    }
  }

  var map = copy @regions.grid
  map.lay(patches)
  regions = Regions(map)
  proof unchanged_places_have_no_rivals(self, regions)
  (titles, next_id) = @titles_for(regions, @places.map(place => place.heir(regions)))
  places = List.filled_by(regions.count(), region => survey(regions, region, titles[region]))
  Atlas { regions, places, turn: @turn + 1, seed: @seed, next_id }
}

spec fn is_unchanged(regions: Regions, before: Size, changed: Regions, region: Size) -> Bool {
  every square in 0..square_count {
    is_in_it = regions.of(square) == before
    is_in_it == (changed.of(square) == region)
      and (not is_in_it or changed.grid.at(square) == regions.grid.at(square))
  }
}

spec fn is_older(a: Title, b: Title) -> Bool {
  a.named_on < b.named_on or (a.named_on == b.named_on and a.id < b.id)
}

spec fn may_keep_its_name(kept: Place, rival: Place) -> Bool {
  is_larger = kept.squares.size > rival.squares.size
  wins_a_tie = kept.squares.size == rival.squares.size and is_older(kept.title, rival.title)
  kept.title == rival.title
    or kept.parent is none
    or (rival.parent is not none and (is_larger or wins_a_tie))
}

// Returns each region's title, which is either inherited or new, and the next id that's unused.
fn Atlas.titles_for(self, regions: Regions, heirs: [Size?]) -> (List<Title>, Size) {
  require heirs.size == @places.size
  claim result.0.size == regions.count() and result.1 >= @next_id
  claim every region, title in result.0 {
    if keeper(@places, heirs, region) is some(kept) {
      title == @places[kept].title
    } else {
      @next_id <= title.id < result.1 and title.named_on == @turn + 1
    }
  }

  claim every i, a in result.0 {
    every j, b in result.0 { i == j or a.id != b.id }
  }

  claim every i, a in result.0 {
    every j, b in result.0 {
      if i < j and b.id >= @next_id { a.id < b.id }
    }
  }

  var titles = List<Title>(), next_id = @next_id
  for region in 0..regions.count() {
    if keeper(@places, heirs, region) is some(kept) {
      titles.push(@places[kept].title)
    } else {
      name = names.make_up(@seed, next_id, nesting.depth_of(regions, region))
      titles.push(Title { id: next_id, name, named_on: @turn + 1 })
      next_id += 1
    }
  }

  (titles, next_id)
}

pub fn Atlas.place_at(self, square: Square) -> read Place { @places[@regions.of(square)] }

pub fn Atlas.find(self, id: Size) -> read Place? {
  @places.first_where(place => place.title.id == id)
}

pub fn Atlas.parent_of(self, place: Place) -> read Place? { @places[try place.parent] }

// Of the deepest places, this is the largest.
pub fn Atlas.deepest(self) -> read Place {
  claim @places.has(result)
  claim every place in @places {
    place.depth < result.depth or (place.depth == result.depth and place.area() <= result.area())
  }

  @places.max_by(place => (place.depth, place.area())) else panic("there's always the sea")
}

pub fn Atlas.children_of(self, region: Size) -> List<Size> {
  claim every child, place in @places { result.has(child) == (place.parent == region) }

  var children = List<Size>()
  for child, place in @places {
    if place.parent == region { children.push(child) }
  }

  children
}
