// Tells what a turn did to the map, or what it would do.
import ./atlas { Atlas }
import ./grid { Terrain }
import ./nesting { Depth }
import ./place { Place }

pub type Change =
  | formed(inside: Text)
  | merged(into: Text, depth: Depth)
  | moved(depth: Depth)
  | wiped_out

// The depth is what it was before the turn, unless the place is new.
pub data Event { key id: Size, name: Text, terrain: Terrain, depth: Depth, change: Change }

fn event(place: Place, take change: Change) -> Event {
  Event {
    id: place.title.id,
    name: place.title.name,
    terrain: place.terrain,
    depth: place.depth,
    change,
  }
}

spec fn is_about(item: Event, place: Place) -> Bool {
  (item.id, item.name) == (place.title.id, place.title.name)
    and (item.terrain, item.depth) == (place.terrain, place.depth)
}

spec fn is_new(place: Place, before: Atlas) -> Bool {
  every was in before.places { was.title.id != place.title.id }
}

spec fn is_fate(change: Change, was: Place, after: Atlas) -> Bool {
  region = was.heir(after.regions) else return change is :wiped_out
  heir = after.places[region]
  match change {
    :merged(into, depth) =>
      heir.title.id != was.title.id and into == heir.mention() and depth == heir.depth
    :moved(depth) => heir.title.id == was.title.id and depth == heir.depth and depth != was.depth
    :formed(_) | :wiped_out => false
  }
}

// Some of its squares are now in this region, which is nearer to the sea than it was.
spec fn falls_into(was: Place, after: Atlas, region: Size) -> Bool {
  require region < after.places.size

  after.places[region].depth < was.depth and was.survivors_in(after.regions, region) > 0
}

// It's been wiped out, or any piece of it is nearer to the sea, whichever piece has its name.
pub spec fn is_set_back(was: Place, after: Atlas) -> Bool {
  was.heir(after.regions) is none
    or any region in 0..after.places.size { falls_into(was, after, region) }
}

spec fn has_happened(item: Event, before: Atlas, after: Atlas) -> Bool {
  if item.change is :formed(_) {
    any place in after.places { is_about(item, place) and is_new(place, before) }
  } else {
    any was in before.places { is_about(item, was) and is_fate(item.change, was, after) }
  }
}

spec fn carries_on(was: Place, after: Atlas) -> Bool {
  was.heir(after.regions) is some(heir)
    and after.places[heir].title.id == was.title.id
    and after.places[heir].depth == was.depth
}

// Setbacks come first, then new places, and then the rest.
pub fn between(before: Atlas, after: Atlas) -> List<Event> {
  // Nothing is told that didn't happen.
  claim every item in result { has_happened(item, before, after) }

  // Every new place is told of, and so is each that loses its name or changes its depth.
  claim every place in after.places {
    if is_new(place, before) and place.parent is not none {
      any item in result { is_about(item, place) and item.change is :formed(_) }
    }
  }

  claim every was in before.places {
    carries_on(was, after)
      or any item in result { is_about(item, was) and is_fate(item.change, was, after) }
  }

  var events = List<Event>()
  for place in after.places {
    if before.find(place.title.id) is none and after.parent_of(place) is some(parent) {
      events.push(event(place, :formed(parent.mention())))
    }
  }

  for place in before.places {
    if fate_of(place, after) is some(change) { events.push(event(place, change)) }
  }

  events.sorted_by(it => not it.is_setback())
}

fn fate_of(place: Place, after: Atlas) -> Change? {
  claim if result is some(change) {
    is_fate(change, place, after)
  } else {
    carries_on(place, after)
  }

  heir = after.places[place.heir(after.regions) else return :wiped_out]
  if heir.title.id != place.title.id { return :merged(heir.mention(), heir.depth) }
  if heir.depth != place.depth { :moved(heir.depth) } else { none }
}

pub fn Event.is_birth(self) -> Bool { @change is :formed(_) }

pub fn Event.is_setback(self) -> Bool {
  match @change {
    :formed(_) => false
    :merged(_, depth) | :moved(depth) => depth < @depth
    :wiped_out => true
  }
}

pub fn Event.report(self) -> Text {
  match (@change, @terrain) {
    (:formed(parent), :water) => "{@name} forms on {parent}."
    (:formed(parent), :land) => "{@name} rises in {parent}."
    (:merged(into, _), :water) if @is_setback() => "{@name} drains into {into}."
    (:merged(into, _), _) => "{@name} becomes part of {into}."
    (:moved(depth), _) if @is_setback() => "{@name} falls back to depth {depth}."
    (:moved(depth), _) => "{@name} reaches depth {depth}."
    (:wiped_out, :water) => "{@name} is filled in."
    (:wiped_out, :land) => "{@name} is washed away."
  }
}

// A place isn't named until it's really there.
fn Event.prediction(self) -> Text {
  if not @is_birth() { return @report() }
  Event { ..self, name: if @terrain == :water { "A new lake" } else { "A new island" } }.report()
}

// Sums up a turn that hasn't been taken yet, in a line.
pub fn forecast(events: [Event]) -> Text {
  if events.is_empty() { return "No ring closes, and nothing is lost." }
  shown = min(events.size, 2)
  told = events[..shown].map(it => it.prediction()).join(" ")
  if shown == events.size { return told }
  "{told} And {(events.size - shown).with_noun("more change", "more changes")}."
}

// Says what a place is as a map lover would, as in "an island in a lake on an island".
pub fn pedigree(depth: Depth) -> Text {
  match depth {
    0 => "the open sea"
    1 => "an island in the sea"
    else => {
      start = if depth % 2 == 1 { "an island in " } else { "" }
      start + List.filled(depth / 2, "a lake on an island").join(" in ")
    }
  }
}

pub fn tally(atlas: Atlas) -> Text {
  islands = atlas.places.count(place => place.terrain == :land)
  lakes = atlas.places.count(place => place.terrain == :water and not place.is_sea())
  "{islands.with_noun("island", "islands")} and {lakes.with_noun("lake", "lakes")}"
}
