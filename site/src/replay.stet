// A course played again, to be looked at as it was after any of its moves.
import ./course { Course }
import ./voyage { Move, Voyage }

// Remembering every move's map would take too much memory, and replaying from the start too long.
const stride = 10

// `stops` has the voyage as it was after 0 moves, after `stride` of them, and so on.
pub type Replay { pub readonly last: Voyage, stops: List<Voyage> }
  claim @last == sailed(@last.seed, @last.moves)
  claim @stops.size == @last.moves.size / stride + 1
  claim every i, stop in @stops { stop == sailed(@last.seed, @last.moves[..i * stride]) }

// The voyage that a player has who starts this deal, and makes these moves one after another.
pub spec fn sailed(seed: Int, moves: [Move]) -> Voyage? {
  move = moves.last() else return begun(seed)
  advanced(try sailed(seed, moves[..moves.size - 1]), move)
}

// These are optional so that a proof needn't show that they return.
fn begun(seed: Int) -> Voyage? { Voyage(seed) }

fn advanced(take played: Voyage, move: Move) -> Voyage? {
  if played.play(move) { played } else { none }
}

// It ends before the first impossible move.
pub fn Replay.new(charted: Course) -> Replay {
  claim result.last.seed == charted.seed and result.last.moves.is_prefix_of(charted.unpacked())
  claim if charted.unpacked().get(result.length()) is some(next) {
    result.last.patches(next) is none
  }

  var last = Voyage(charted.seed)
  var stops: List<Voyage> = [last]
  for done, move in charted.unpacked() {
    invariant last.seed == charted.seed and last.moves == charted.unpacked()[..done]
    invariant last == sailed(last.seed, last.moves) and stops.size == done / stride + 1
    invariant every i, stop in stops { stop == sailed(last.seed, last.moves[..i * stride]) }

    if not last.play(move) { break }
    if last.moves.size % stride == 0 { stops.push(last) }
  }

  Replay { last, stops }
}

pub fn Replay.length(self) -> Size { @last.moves.size }

pub fn Replay.after(self, move_count: Size) -> Voyage {
  require move_count <= @length()
  claim result == sailed(@last.seed, @last.moves[..move_count])

  var played = copy @stops[move_count / stride]
  for move in @last.moves[move_count / stride * stride..move_count] {
    if not played.play(move) { panic("a move that was played can be played again") }
  }

  played
}
