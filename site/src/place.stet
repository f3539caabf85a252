// A place is a region with a name. These are the rules for who gets that name when the map changes.
import ./grid { Square, Terrain }
import ./nesting { Depth, sea }
import ./regions { Regions }

// What a place keeps from one turn to the next. Ids are given out in order, so a lower one is
// older.
pub data Title { id: Size, name: Text, named_on: Size }

// `parent` is a position in the atlas's list of places.
pub data Place {
  title: Title,
  terrain: Terrain,
  depth: Depth,
  parent: Size?,
  squares: List<Square>,
}

pub fn Place.area(self) -> Size { @squares.size }
pub fn Place.is_sea(self) -> Bool { @parent is none }

// Its name as it's written in the middle of a sentence.
pub fn Place.mention(self) -> Text {
  if @is_sea() { "the sea" } else { @title.name }
}

// The sea goes on beyond the map, so it's larger than any lake, however few of its squares show.
pub fn Place.outranks(self, other: Place) -> Bool {
  if @is_sea() != other.is_sea() { return @is_sea() }
  if @area() != other.area() { return @area() > other.area() }
  @title.id < other.title.id
}

// How many of this place's squares have come through a change as part of this region.
pub fn Place.survivors_in(self, changed: Regions, region: Size) -> Size {
  claim result == @squares.count(it => changed.grid.at(it) == @terrain and changed.of(it) == region)

  @squares.count(square => changed.of(square) == region and changed.grid.at(square) == @terrain)
}

// Returns the region that this place has become after a change, or none if it's been wiped out.
// If it's been split, that's the one with its largest piece.
pub fn Place.heir(self, changed: Regions) -> Size? {
  claim if @parent is none { result == sea }
  claim if result is some(heir) { heir < changed.count() }
  claim if @parent is not none {
    every region in 0..changed.count() {
      if result is some(heir) {
        @survivors_in(changed, heir) >= max(1, @survivors_in(changed, region))
      } else {
        @survivors_in(changed, region) == 0
      }
    }
  }

  // Of equal pieces, it's the first in reading order.
  claim if result is some(heir) {
    every earlier in 0..heir {
      @survivors_in(changed, earlier) < @survivors_in(changed, heir)
    }
  }

  if @is_sea() { return changed.of(0) }
  var heir: Size? = none, most = 0
  for region in 0..changed.count() {
    invariant if heir is some(best) {
      best < region and most == @survivors_in(changed, best) and most > 0
    } else {
      most == 0
    }

    survivors = @survivors_in(changed, region)
    if survivors > most { (heir, most) = (region, survivors) }
  }

  heir
}

// Of the places that have become this region, returns the position of the one whose name it keeps.
pub fn keeper(places: [Place], heirs: [Size?], region: Size) -> Size? {
  require heirs.size == places.size
  claim if result is some(kept) { kept < places.size and heirs[kept] == region }
  claim every i, rival in places {
    if heirs[i] == region { result is some(kept) and not rival.outranks(places[kept]) }
  }

  var best: Size? = none
  for i, rival in places {
    if heirs[i] != region { continue }
    if best is some(leader) and not rival.outranks(places[leader]) { continue }
    best = i
  }

  best
}
