// The clusters, and the order in which a seed deals them. A saved voyage is only a seed and its
// moves, so changing a shape or the opening here changes every voyage that's been saved.
import random
import time
import ./cluster { Cluster, Pose }
import ./grid { Patch }

pub table Shape   | label: Str | sketch: Str {
  sandbar         | "Sandbar"  | "#### ~~.."
  spit            | "Spit"     | "####~"
  causeway        | "Causeway" | "##### .~~~."
  cove            | "Cove"     | "### #~~"
  headland        | "Headland" | "### ~~# ..#"
  stepping_stones | "Stones"   | "#~. .#~ ..#"
  hook            | "Hook"     | "##. ~~# ..#"
  crescent        | "Crescent" | ".###. #~~~#"
  zigzag          | "Zigzag"   | "##~. .~##"
  ridge           | "Ridge"    | "##~~ .###"
  dunes           | "Dunes"    | "#... ~#.. .~##"
  cape            | "Cape"     | "###. .~~#"
  mesa            | "Mesa"     | "### ### .~."
  pond            | "Pond"     | ".#. #~# .#."
  creek           | "Creek"    | "#### .~.. .~.."
  strait          | "Strait"   | "##~## ..~.."
  fjord           | "Fjord"    | "#... #~~~ #..."
  skerry          | "Skerry"   | "~~~ ~#~ ~~~"
  channel         | "Channel"  | ".#.. ~~~~ ..#."
  river           | "River"    | "~~#. #~~# .#~~"
}

// Each shape comes up once before any comes up again.
pub fn deal(seed: Int, number: Size) -> Shape {
  var rng = random.stream(seed, number / Shape.all.size)
  rng.sample(Shape.all, Shape.all.size)[number % Shape.all.size]
}

// A day's seed is its number, counting from 1 January 1970.
pub fn is_date(seed: Int) -> Bool { 0 <= seed <= 99_999 }

pub fn name_of(seed: Int) -> Text {
  if not is_date(seed) { return "Deal {seed}" }
  date = time.Date.from_day_number(seed)
  "{date.day} {time.month_names[date.month - 1]} {date.year}"
}

expect [0, 20_826, 99_999].map(name_of) == ["1 January 1970", "8 January 2027", "16 October 2243"]
expect [-1, 100_000, 123_456_789].map(name_of) == ["Deal -1", "Deal 100000", "Deal 123456789"]

// There's a ring to close at once, the start of another outside it, and a lake to show the idea.
const opening_sketch = """
  .....................
  .................##..
  ..#.............####.
  ................#~~##
  ........####.....###.
  ......###............
  .....##..............
  ....##...####........
  ....#...#...##.......
  ....#..#......#......
  .......#..##..#......
  .......#..#...#......
  .......##....##......
  ........##..##.......
  .....................
  .....................
  .....................
  .##..................
  .###.................
  ..##.................
  .....................
  """

// The land that's there before the first move. The seed chooses which way round it lies.
pub fn opening(seed: Int) -> List<Patch> {
  pose = Pose { turns: seed.floor_mod(4), is_flipped: seed.floor_mod(8) >= 4 }
  Cluster(opening_sketch).posed(pose).patches_at(1, 1) else panic("the opening fits the map")
}
