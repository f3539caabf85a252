// A saved voyage is rebuilt from its seed and its moves, so a change to the deck, the deal, the
// names or the rules would rewrite the maps that people have saved. These tests hold one to what it
// was. Don't update their answers unless that's meant.
//
// The maps, names and wonder were worked out by a separate program, from README.md's rules.
import json { Json }
import ./atlas { Atlas }
import ./cluster { Pose }
import ./deck { Shape }
import ./names { make_up }
import ./sketches { at }
import ./voyage { Move, Voyage }

// It's at depth 7 after 40 moves, and at depth 11 after 160. Its last move drains four levels.
const saved_text: [u8] = embed "golden/long_voyage.json"

pub data Recording is Json { seed: Int, moves: List<Move> }

pub fn recording() -> Recording {
  json.try_decode<Recording>(saved_text.utf8_lossy()) else panic("the long voyage can't be read")
}

pub fn recording_to(move_count: Size) -> Recording {
  whole = recording()
  Recording { ..whole, moves: whole.moves[..move_count] }
}

pub fn after(move_count: Size) -> Voyage {
  saved = recording()
  var game = Voyage(saved.seed)
  for move in saved.moves[..move_count] {
    if not game.play(move) { panic("a move was refused") }
  }

  game
}

const after_40_moves = """
  ..#..............#...  1 Bramfall Island
  #####...........###..  1 Corriecombe Holm
  ..##.........#..#.##.  1 Dapplemoor Holm
  .##..........#..#.##.  2 Lake Marlstead
  .....#.########..##..  2 Loch Tealbourne
  ....#.#.......#......  2 Loch Willowcombe
  .....#..#####..##....  3 Alderhaven Island
  ....#..#.....#..#....  4 Elderwyn Pool
  ....#.#..###..#.#....  5 Sorrelhaven Cay
  ##.##.#.#...#.#.#....  1 Larkmarch Island
  ....#.#.#.#.#.#.#....  6 Hazelstead Mere
  ....#.#.#...#.#.#....  7 Cindervale Eyot
  ....#.#..###..#.#....  1 Emberfall Holm
  ....#..#.....#..####.  1 Orielthorn Holm
  .....#..#####..#.....
  ......#.......#......
  .......#######.......
  .##..................
  .###..............#..
  ..##.................
  .....................
  """

const after_160_moves = """
  ##.#############..#..  1 Dapplemoor Holm
  ..###...........#..#.  1 Elderdell Island
  #.##..#########..#...  2 Lake Dapplestead
  ..#..#.........#..##.  1 Fenbourne Island
  ##..#..#######..#..#.  3 Ivyness Garden
  #..#..#.......#..#..#  4 Loch Vespervale
  #.#..#..#####..#..#.#  5 Misthaven Eyot
  #.#.#..#.....#..#.#.#  6 Loch Willowcombe
  #.#.#.#..###..#.#.#.#  7 Alderhaven Island
  #.#.#.#.#...#.#.#.#.#  8 Elderwyn Pool
  #.#.#.#.#.#.#.#.#.#.#  9 Sorrelhaven Cay
  #.#.#.#.#...#.#.#.#.#  10 Hazelstead Mere
  #.#.#.#..###..#.#.#.#  11 Cindervale Eyot
  #.#.#..#.....#..#.#.#  2 Emberhollow Water
  #.#..#..#####..#..#.#
  #..#..#.......#..#..#
  .#..#..#######..#..#.
  .##..#.........#..##.
  .###..#########..#.#.
  ..###...........#.#..
  ....############.....
  """

const wonder_after_each_move = """
  12 17 17 17 18 20 21 22 22 22 23 25 26 32 34 25
  26 26 32 31 29 72 39 60 74 167 191 199 208 208 208 210
  208 208 208 208 210 208 209 208 206 207 205 206 206 206 206 207
  208 208 209 210 209 209 210 211 212 211 211 207 204 205 205 206
  208 212 212 212 214 211 213 207 205 209 211 209 596 602 610 618
  614 1764 1768 1770 1774 1774 1775 1774 1774 1776 1775 1774 1774 1774 1774 1775
  1774 1778 1776 1774 1776 1774 1775 1777 1775 1774 1773 1775 1775 1775 1779 1777
  1777 1775 1773 1775 1775 1775 1773 1774 1774 1773 1774 1773 1773 1775 1775 1777
  1777 1775 1777 1774 1773 1775 1773 1775 1777 1777 1775 1775 1775 1775 1774 1773
  1773 1777 1777 1775 1779 1779 1777 1775 1774 1773 1773 1773 1775 1775 1773 1774
  203
  """

// There's one for every twenty moves. They cover each map and name on the way, including those that
// a later move builds over.
const checksums = [273401, 83978, 355167, 977657, 281857, 25317, 1745, 225058, 141164]

fn rows_of(atlas: Atlas) -> List<Text> {
  List.filled_by(
    21,
    row => List
      .filled_by(21, column => {
        if atlas.place_at(at(column + 1, row + 1)).terrain == :land { "#" } else { "." }
      })
      .join(""),
  )
}

// The map, and beside it each place's depth and name in reading order.
fn sketch_of(atlas: Atlas) -> Text {
  var rows = rows_of(atlas)
  for i, place in atlas.places[1..] { rows[i].add("  {place.depth} {place.title.name}") }
  rows.join("\n")
}

test "a long saved voyage comes back with the same maps, names and wonder" {
  saved = recording()
  var game = Voyage(saved.seed), wonder = List<Text>(), sums = List.filled(checksums.size, 0)
  for i, move in saved.moves {
    covered = (game.patches(move) else []).map(patch => patch.square).sorted().map(it => "{it}")
    expect game.play(move)
    if game.moves.size == 40 { expect sketch_of(game.atlas) == after_40_moves }
    if game.moves.size == 160 { expect sketch_of(game.atlas) == after_160_moves }

    wonder.push("{game.score()}")
    names = game.atlas.places.map(place => place.title.name)
    state = [rows_of(game.atlas).join("\n"), names.join(","), covered.join(",")].join(" ")
    for byte in state.bytes { sums[i / 20] = (sums[i / 20] * 257 + byte) % 1_000_003 }
  }

  expect wonder.join(" ") == wonder_after_each_move.words().list().join(" ")
  expect sums == checksums
}

test "the long voyage plays every shape in all eight poses" {
  saved = recording()
  var game = Voyage(saved.seed), played = Set<(Shape, Pose)>()
  for move in saved.moves {
    played.add((game.hand[move.slot], move.pose))
    expect game.play(move)
  }

  expect played.size == Shape.all.size * 8
}

test "each seed's opening lies the same way round as it always has" {
  seed = each(-8..8)
  (column, row) =
    [(18, 4), (18, 18), (3, 18), (4, 3), (3, 4), (18, 3), (18, 18), (4, 18)][(seed + 8) % 8]
  expect Voyage(seed).atlas.deepest().squares[0] == at(column, row)
}

// The long voyage builds from the inside out, so its deepest places were named near the sea.
test "each depth's three styles of name are as they always have been" {
  seed = recording().seed
  rows = List.filled_by(11, i => [1, 3, 5].map(id => make_up(seed, id, i + 1)).join(", "))
  expect rows.join("\n") == """
    Corriecombe Holm, Alderhaven Island, Isle of Tansyness
    Corriecombe Water, Lake Alderhaven, Loch Tansyness
    Corriecombe Cay, Alderhaven Eyot, Tansyness Garden
    Corriecombe Pool, Alderhaven Tarn, Tansyness Mere
    Corriecombe Perch, Alderhaven Folly, Tansyness Knoll
    Corriecombe Glimmer, Alderhaven Mirror, Tansyness Well
    Corriecombe Rumor, Alderhaven Riddle, Tansyness Secret
    Corriecombe Hush, Eye of Alderhaven, Tansyness Inkwell
    Corriecombe Echo, Alderhaven Mirage, Ghost of Tansyness
    Dream of Corriecombe, Alderhaven Night, Tansyness Abyss
    World of Corriecombe, Heart of Alderhaven, Last Tansyness
    """
  expect make_up(seed, 652, 1) == "Isle of Corriecombe 2"
}
