// Makes up names for new places. They grow stranger with depth.
import random
import ./nesting { Depth }

pub const sea_name = "The Sea"

// The two lists' lengths have no common factor, so stepping through both at once reaches every
// pair.
const beginnings = """
  Alder Amber Bram Briar Cinder Corrie Dapple Elder Ember Fen Gale Gorse Hazel Heron Ivy Juni Kelp Lark
  Marl Mist Nettle Oriel Pebble Quill Rook Sorrel Tansy Teal Umber Vesper Willow
  """.words()
  .map(word => Text(word))

const endings = """
  bourne by combe dell fall ford gate haven hollow low march moor ness reach shaw stead stow thorn vale
  wick wyn
  """.words()
  .map(word => Text(word))

// The star is where the name's own word goes.
table styles(depth: Depth) -> [Str; 3] {
  0 or 1 => ["* Island", "Isle of *", "* Holm"]
  2      => ["Lake *", "Loch *", "* Water"]
  3      => ["* Eyot", "* Garden", "* Cay"]
  4      => ["* Tarn", "* Mere", "* Pool"]
  5      => ["* Folly", "* Knoll", "* Perch"]
  6      => ["* Mirror", "* Well", "* Glimmer"]
  7      => ["* Riddle", "* Secret", "* Rumor"]
  8      => ["Eye of *", "* Inkwell", "* Hush"]
  9      => ["* Mirage", "Ghost of *", "* Echo"]
  10     => ["* Night", "* Abyss", "Dream of *"]
  else   => ["Heart of *", "Last *", "World of *"]
}

// Each serial number gives a different name, and the seed makes them differ from map to map.
pub fn make_up(seed: Int, serial: Size, depth: Depth) -> Text {
  var rng = random.new(seed)
  pair_count = beginnings.size * endings.size
  pair = rng.below(pair_count) + serial * 13
  word = beginnings[pair % beginnings.size] + endings[pair % endings.size]
  name = styles(depth)[pair / 2 % 3].replace("*", word)
  if serial < pair_count { name } else { "{name} {serial / pair_count + 1}" }
}

test "no name is given twice, even once the words run out" (seed: Int, depth: Depth) {
  given = List.filled_by(1400, serial => make_up(seed, serial, depth))
  expect Set.of(given).size == given.size
}

test "no name is given twice across depths either" (seed: Int) {
  var owners = Map<Text, Int>()
  for serial in 0..700 {
    for depth in 1..=nesting.max_depth {
      expect owners.get_or_insert(make_up(seed, serial, depth), serial) == serial
    }
  }
}
