// A place is a region with a name. These are the rules for who gets that name when the map changes.
import ./grid { Square, Terrain }
import ./nesting { Depth, sea }
import ./regions { Regions }

// What a place keeps from one turn to the next. Ids are given out in order, so a lower one is
// older.
pub data Title { id: Size, name: Text, named_on: Size }

// `parent` is a position in the atlas's list of places.
pub data Place {
  title: Title,
  terrain: Terrain,
  depth: Depth,
  parent: Size?,
  squares: List<Square>,
}

pub fn Place.area(self) -> Size { @squares.size }
pub fn Place.is_sea(self) -> Bool { @parent is none }

// Its name as it's written in the middle of a sentence.
pub fn Place.mention(self) -> Text {
  if @is_sea() { "the sea" } else { @title.name }
}

// The sea goes on beyond the map, so it's larger than any lake, however few of its squares show.
pub fn Place.outranks(self, other: Place) -> Bool {
  if @is_sea() != other.is_sea() { return @is_sea() }
  if @area() != other.area() { return @area() > other.area() }
  @title.id < other.title.id
}

// How many of this place's squares have come through a change as part of this region.
pub fn Place.survivors_in(self, changed: Regions, region: Size) -> Size {
  claim result == @squares.count(it => changed.grid.at(it) == @terrain and changed.of(it) == region)

  @squares.count(square => changed.of(square) == region and changed.grid.at(square) == @terrain)
}

// Returns the region that this place has become after a change, or none if it's been wiped out.
// If it's been split, that's the one with its largest piece.
pub fn Place.heir(self, changed: Regions) -> Size? {
  claim if @parent is none { result == sea }
  claim if result is some(heir) { heir < changed.count() }
  claim if @parent is not none {
    every region in 0..changed.count() {
      if result is some(heir) {
        @survivors_in(changed, heir) >= max(1, @survivors_in(changed, region))
      } else {
        @survivors_in(changed, region) == 0
      }
    }
  }

  // Of equal pieces, it's the first in reading order.
  claim if result is some(heir) {
    every earlier in 0..heir {
      @survivors_in(changed, earlier) < @survivors_in(changed, heir)
    }
  }

  if @is_sea() { return changed.of(0) }
  @largest_share(changed, List.filled(changed.count(), true))
}

// More of its squares are in `region` than in `other`, or as many and `region` is no later.
pub spec fn Place.prefers(self, changed: Regions, region: Size, other: Size) -> Bool {
  (here, there) = (@survivors_in(changed, region), @survivors_in(changed, other))
  here > there or (here == there and region <= other)
}

// Of the regions that are open to it, returns the one that holds most of its squares.
fn Place.largest_share(self, changed: Regions, is_open: [Bool]) -> Size? {
  claim if result is some(best) {
    best < is_open.size and is_open[best] and @survivors_in(changed, best) > 0
  }

  claim every region in 0..is_open.size {
    if is_open[region] and @survivors_in(changed, region) > 0 {
      result is some(best) and @prefers(changed, best, region)
    }
  }

  var largest: Size? = none, most = 0
  for region in 0..is_open.size {
    invariant if largest is some(best) {
      best < region and is_open[best] and most == @survivors_in(changed, best) and most > 0
    } else {
      most == 0
    }

    if not is_open[region] { continue }
    survivors = @survivors_in(changed, region)
    if survivors > most { (largest, most) = (region, survivors) }
  }

  largest
}

// Each name is in one region at most, which is its place's heir or has another piece of it.
spec fn is_matching(places: [Place], changed: Regions, kept: [Size?]) -> Bool {
  every region, keeper in kept {
    if keeper is some(i) {
      i < places.size
        and (places[i].heir(changed) == region or places[i].survivors_in(changed, region) > 0)
        and every other, rival in kept { other == region or rival != keeper }
    }
  }
}

// Each heir that holds a piece of this place went to one of no lower rank, or it chose a better.
spec fn has_chosen(places: [Place], changed: Regions, kept: [Size?], i: Size) -> Bool {
  require i < places.size

  every region, keeper in kept {
    if (any place in places { place.heir(changed) == region })
        and (places[i].heir(changed) == region
          or (not places[i].is_sea() and places[i].survivors_in(changed, region) > 0)) {
      (keeper is some(k) and k < places.size and not places[i].outranks(places[k]))
        or (places[i].heir(changed) != region and any own in 0..kept.size {
          kept[own] == i and places[i].prefers(changed, own, region)
        })
    }
  }
}

// For each region, returns the position of the place whose name it keeps, or none if it's new. The
// heirs are the regions that keep a name, and the places choose among those in order of rank.
pub fn keepers(places: [Place], changed: Regions) -> List<Size?> {
  claim result.size == changed.count()
  claim every region, keeper in result {
    (keeper is not none) == any place in places { place.heir(changed) == region }
  }

  claim is_matching(places, changed, result)
  claim every i in 0..places.size { has_chosen(places, changed, result, i) }

  heirs = places.map(place => place.heir(changed))
  var is_open = List.filled_by(changed.count(), region => heirs.has(region))
  var kept: List<Size?> = List.filled(changed.count(), none)
  order = by_rank(places)
  for turn, i in order {
    invariant is_matching(places, changed, kept)
    invariant every region, keeper in kept {
      is_open[region] == (heirs.has(region) and keeper is none)
        and if keeper is some(k) { heirs.has(region) and order[..turn].has(k) }
    }

    invariant every earlier in 0..turn { has_chosen(places, changed, kept, order[earlier]) }

    heir = heirs[i] else continue
    choice = if is_open[heir] { heir } else { places[i].largest_share(changed, is_open) }
    region = choice else continue
    kept[region] = i
    is_open[region] = false
  }

  kept
}

// The places' positions, from the highest in rank to the lowest.
fn by_rank(places: [Place]) -> List<Size> {
  claim every i in result { i < places.size }
  claim every i in 0..places.size { result.has(i) }
  claim every later, b in result {
    every earlier in 0..later {
      result[earlier] != b and not places[b].outranks(places[result[earlier]])
    }
  }

  var order = List.filled_by(places.size, i => Size(i))
  order.sort_with((a, b) => places[a].outranks(places[b]))
  order
}
