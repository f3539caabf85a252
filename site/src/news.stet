// Tells what a turn did to the map, or what it would do.
import ./atlas { Atlas }
import ./grid { Patch, Terrain }
import ./nesting { Depth }
import ./place { Place }
import ./wildlife

pub type Change =
  | formed(inside: Text)
  | merged(into: Text, depth: Depth)
  | moved(depth: Depth)
  | partly_lost(into: Text)
  | wiped_out

// The id is the place's. The depth is what it was before the turn, unless the place is new.
pub data Event { id: Size, name: Text, terrain: Terrain, depth: Depth, change: Change }

fn event(place: Place, take change: Change) -> Event {
  Event {
    id: place.title.id,
    name: place.title.name,
    terrain: place.terrain,
    depth: place.depth,
    change,
  }
}

spec fn is_about(item: Event, place: Place) -> Bool {
  (item.id, item.name) == (place.title.id, place.title.name)
    and (item.terrain, item.depth) == (place.terrain, place.depth)
}

// Nothing in this atlas has its name.
spec fn is_absent(place: Place, atlas: Atlas) -> Bool {
  every other in atlas.places { other.title.id != place.title.id }
}

spec fn is_fate(change: Change, was: Place, after: Atlas) -> Bool {
  match change {
    :wiped_out => is_absent(was, after) and was.heir(after.regions) is none
    :merged(into, depth) => is_absent(was, after)
      and was.heir(after.regions) is some(heir)
      and into == after.places[heir].mention()
      and depth == after.places[heir].depth
    :moved(depth) => depth != was.depth
      and any place in after.places { place.title.id == was.title.id and place.depth == depth }
    :formed(_) | :partly_lost(_) => false
  }
}

// Some of its squares are now in this region, which is nearer to the sea than it was.
spec fn falls_into(was: Place, after: Atlas, region: Size) -> Bool {
  require region < after.places.size

  after.places[region].depth < was.depth and was.survivors_in(after.regions, region) > 0
}

// It's been wiped out, or any piece of it is nearer to the sea, whichever piece has its name.
pub spec fn is_set_back(was: Place, after: Atlas) -> Bool {
  was.heir(after.regions) is none
    or any region in 0..after.places.size { falls_into(was, after, region) }
}

spec fn stays_as_deep(was: Place, after: Atlas) -> Bool {
  if is_absent(was, after) {
    was.heir(after.regions) is some(heir) and after.places[heir].depth >= was.depth
  } else {
    any place in after.places { place.title.id == was.title.id and place.depth >= was.depth }
  }
}

spec fn is_partly_lost(was: Place, after: Atlas, into: Str) -> Bool {
  stays_as_deep(was, after) and any region, place in after.places {
    falls_into(was, after, region) and into == place.mention()
  }
}

spec fn has_happened(item: Event, before: Atlas, after: Atlas) -> Bool {
  match item.change {
    :formed(_) => any place in after.places { is_about(item, place) and is_absent(place, before) }
    :partly_lost(into) => any was in before.places {
      is_about(item, was) and is_partly_lost(was, after, into)
    }
    else => any was in before.places { is_about(item, was) and is_fate(item.change, was, after) }
  }
}

spec fn carries_on(was: Place, after: Atlas) -> Bool {
  any place in after.places { place.title.id == was.title.id and place.depth == was.depth }
}

// If its name is still on the map, that's where some of its squares are.
fn is_followed(was: Place, after: Atlas) -> Bool {
  region = after.region_of(was.title.id) else return true
  was.survivors_in(after.regions, region) > 0
}

pub proof fn every_turn_can_be_told(before: Atlas, patches: [Patch]) {
  claim if before.after(patches) returns after { before.places.all(was => is_followed(was, after)) }
}

// Setbacks come first, then new places, and then the rest.
pub fn between(before: Atlas, after: Atlas) -> List<Event> {
  require before.places.all(was => is_followed(was, after))

  // Nothing is told that didn't happen.
  claim every item in result { has_happened(item, before, after) }

  // Every new place is told of, and so is each that loses its name or changes its depth.
  claim every place in after.places {
    if is_absent(place, before) and place.parent is not none {
      any item in result { is_about(item, place) and item.change is :formed(_) }
    }
  }

  claim every was in before.places {
    carries_on(was, after)
      or any item in result { is_about(item, was) and is_fate(item.change, was, after) }
  }

  // So is each that's set back, even if the piece with its name isn't.
  claim every was in before.places {
    if is_set_back(was, after) {
      any item in result { is_about(item, was) and item.is_setback() }
    }
  }

  // There are no false alarms.
  claim every item in result {
    if item.is_setback() {
      any was in before.places { is_set_back(was, after) }
    }
  }

  var events = List<Event>()
  for place in after.places {
    if before.find(place.title.id) is none and after.parent_of(place) is some(parent) {
      events.push(event(place, :formed(parent.mention())))
    }
  }

  for place in before.places {
    if fate_of(place, after) is some(change) { events.push(event(place, change)) }
    if piece_lost_to(place, after) is some(into) { events.push(event(place, :partly_lost(into))) }
  }

  events.sorted_by(it => not it.is_setback())
}

// The news follows a place's name, or its largest piece if the name is lost.
fn successor(place: Place, after: Atlas) -> Size? {
  after.region_of(place.title.id) else place.heir(after.regions)
}

fn fate_of(place: Place, after: Atlas) -> Change? {
  claim if result is some(change) {
    is_fate(change, place, after)
  } else {
    carries_on(place, after)
  }

  now = after.places[successor(place, after) else return :wiped_out]
  if now.title.id != place.title.id { return :merged(now.mention(), now.depth) }
  if now.depth != place.depth { :moved(now.depth) } else { none }
}

// Names the shallower place that a piece of this one goes to, unless the rest is set back as well.
fn piece_lost_to(place: Place, after: Atlas) -> Text? {
  proved require is_followed(place, after)
  claim (result is not none) == (is_set_back(place, after) and stays_as_deep(place, after))
  claim if result is some(into) { is_partly_lost(place, after, into) }

  if after.places[try successor(place, after)].depth < place.depth { return none }
  for region, other in after.places {
    if other.depth < place.depth and place.survivors_in(after.regions, region) > 0 {
      return other.mention()
    }
  }

  none
}

pub fn Event.is_birth(self) -> Bool { @change is :formed(_) }

pub fn Event.is_setback(self) -> Bool {
  match @change {
    :formed(_) => false
    :merged(_, depth) | :moved(depth) => depth < @depth
    :partly_lost(_) | :wiped_out => true
  }
}

pub fn Event.report(self) -> Text {
  match (@change, @terrain) {
    (:formed(parent), :water) => "{@name} forms on {parent}."
    (:formed(parent), :land) => "{@name} rises in {parent}."
    (:merged(into, _), :water) if @is_setback() => "{@name} drains into {into}."
    (:merged(into, _), _) => "{@name} becomes part of {into}."
    (:moved(depth), _) if @is_setback() => "{@name} falls back to depth {depth}."
    (:moved(depth), _) => "{@name} reaches depth {depth}."
    (:partly_lost(into), :water) => "Part of {@name} drains into {into}."
    (:partly_lost(into), :land) => "Part of {@name} joins {into}."
    (:wiped_out, :water) => "{@name} is filled in."
    (:wiped_out, :land) => "{@name} is washed away."
  }
}

table noun(terrain: Terrain) -> Str {
  :water => "lake"
  :land  => "island"
}

// A place isn't named until it's really there.
fn Event.prediction(self, births: [Event]) -> Text {
  change: Change = match @change {
    :formed(parent) => :formed(foretold(parent, births))
    :partly_lost(into) => :partly_lost(foretold(into, births))
    :merged(_, _) | :moved(_) | :wiped_out => @change
  }

  Event {
    ..self,
    name: if @is_birth() { "A new {noun(@terrain)}" } else { @name },
    change,
  }.report()
}

fn foretold(name: Str, births: [Event]) -> Text {
  if births.first_where(it => it.name == name) is some(birth) {
    "a new {noun(birth.terrain)}"
  } else {
    name
  }
}

// Sums up a turn that hasn't been taken yet, in a line.
pub fn forecast(before: Atlas, after: Atlas) -> Text {
  events = between(before, after)
  if events.is_empty() { return quiet_forecast(before, after) }
  shown = min(events.size, 2)
  births = events.filter(it => it.is_birth())
  told = events[..shown].map(it => it.prediction(births)).join(" ")
  if shown == events.size { return told }
  "{told} And {(events.size - shown).with_noun("more change", "more changes")}."
}

// Every place carries on, but one that shrinks may no longer have room for its herd.
fn quiet_forecast(before: Atlas, after: Atlas) -> Text {
  homeless = before.places.sum(was => {
    place = after.find(was.title.id) else panic("a lost name is news")
    max(0, wildlife.herd_size(was, before.turn) - wildlife.room_in(place))
  })

  match homeless {
    0 => "No ring closes, and nothing is lost."
    1 => "No ring closes, and 1 animal loses its home."
    else => "No ring closes, and {homeless} animals lose their homes."
  }
}

// Says what a place is as a map lover would, as in "an island in a lake on an island".
pub fn pedigree(depth: Depth) -> Text {
  match depth {
    0 => "the open sea"
    1 => "an island in the sea"
    else => {
      start = if depth % 2 == 1 { "an island in " } else { "" }
      start + List.filled(depth / 2, "a lake on an island").join(" in ")
    }
  }
}

pub fn tally(atlas: Atlas) -> Text {
  islands = atlas.places.count(place => place.terrain == :land)
  lakes = atlas.places.count(place => place.terrain == :water and not place.is_sea())
  "{islands.with_noun("island", "islands")} and {lakes.with_noun("lake", "lakes")}"
}
