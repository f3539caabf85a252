// What lives at each depth, and what it's worth.
import ./atlas { Atlas }
import ./nesting { Depth, max_depth }
import ./place { Place }

part proofs/wildlife

pub const max_herd = 4
pub const squares_per_animal = 6

// These are in order of depth.
pub table Species | label: Str         | plural: Str         | points: Size | note: Str {
  herring         | "herring"          | "herring"           | 0            | "Found everywhere, and impressed by nothing."
  puffin          | "puffin"           | "puffins"           | 1            | "Believes that its island is the only one."
  frog            | "lily frog"        | "lily frogs"        | 2            | "Has heard of the sea, and doesn't care for it."
  hedgehog        | "blossom hedgehog" | "blossom hedgehogs" | 4            | "Flowers in May, and bears small fruit in autumn."
  axolotl         | "crowned axolotl"  | "crowned axolotls"  | 8            | "Rules its lake by smiling at it."
  jackalope       | "jackalope"        | "jackalopes"        | 15           | "Five shores from anyone who doubts it."
  jelly           | "lantern jelly"    | "lantern jellies"   | 25           | "Keeps a small flame dry, and won't say how."
  snail           | "lighthouse snail" | "lighthouse snails" | 40           | "Warns off ships that could never get here."
  serpent         | "ribbon serpent"   | "ribbon serpents"   | 70           | "Always exactly as long as its lake."
  moth            | "oracle moth"      | "oracle moths"      | 120          | "Its wings are watching next Tuesday."
  whale           | "star whale"       | "star whales"       | 200          | "Far larger than the pond that it swims in."
  turtle          | "world turtle"     | "world turtles"     | 350          | "On its back is a sea. In that sea is an island."
}

// Every level has its own species, which is worth more than any that lives further out.
claim every deep in 0..=max_depth {
  every shallow in 0..deep { species_at(shallow).points < species_at(deep).points }
}

pub fn species_at(depth: Depth) -> Species { Species.all[depth] }

pub fn Species.depth(self) -> Depth { Int(self) }

pub fn Species.counted(self, count: Size) -> Text { count.with_noun(@label, @plural) }

pub fn room_in(place: Place) -> Size { min(max_herd, 1 + place.area() / squares_per_animal) }

// One animal arrives when a place is named, and another each turn until there's no more room. The
// numbers are README.md's, written out so that a slip in the constants above can't change them too.
spec fn animals_in(place: Place, turn: Int) -> Int {
  (squares, age) = (place.squares.size, turn - place.title.named_on)
  if squares >= 18 and age >= 3 { return 4 }
  if squares >= 12 and age >= 2 { return 3 }
  if squares >= 6 and age >= 1 { 2 } else { 1 }
}

pub fn herd_size(place: Place, turn: Size) -> Size {
  require place.title.named_on <= turn
  claim result == animals_in(place, turn)
  claim 1 <= result <= max_herd

  // There's a square for each of them to stand on.
  claim if place.area() > 0 { result <= place.area() }

  min(room_in(place), 1 + turn - place.title.named_on)
}

spec fn worth(place: Place, turn: Int) -> Int {
  animals_in(place, turn) * species_at(place.depth).points
}

pub fn points_of(place: Place, turn: Size) -> Int {
  claim result == worth(place, turn)

  herd_size(place, turn) * species_at(place.depth).points
}

pub fn score(atlas: Atlas) -> Int {
  claim result == atlas.places.sum(place => worth(place, atlas.turn))

  atlas.places.sum(place => points_of(place, atlas.turn))
}

pub data Population { key species: Species, count: Int }

spec fn animals_at(places: [Place], turn: Int, depth: Int) -> Int {
  places.filter(place => place.depth == depth).sum(place => animals_in(place, turn))
}

// The animals that count toward the score, from the commonest to the rarest.
pub fn census(atlas: Atlas) -> List<Population> {
  // There's a row for each depth from 1 to the deepest, with all the animals that live there.
  claim every place in atlas.places { place.depth <= result.size }
  claim any place in atlas.places { place.depth == result.size }
  claim every i, row in result {
    Int(row.species) == i + 1 and row.count == animals_at(atlas.places, atlas.turn, i + 1)
  }

  // So the census accounts for the whole score, and no more.
  claim result.sum(row => row.count * row.species.points)
      == atlas.places.sum(place => worth(place, atlas.turn)) by {
    rows_add_up(result, atlas.places, atlas.turn)
    sum_same(
      atlas.places,
      place => worth_down_to(place, atlas.turn, result.size),
      place => worth(place, atlas.turn),
    )
  }

  Species.all[1..atlas.deepest().depth + 1].map(species => {
    homes = atlas.places.filter(place => place.depth == species.depth())
    Population { species, count: homes.sum(place => herd_size(place, atlas.turn)) }
  })
}
