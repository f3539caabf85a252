// A course played again, to be looked at as it was after any of its moves.
import ./course { Course }
import ./voyage { Move, Voyage }

// Remembering every move's map would take too much memory, and replaying from the start too long.
const stride = 10

// `stops` has the voyage as it was after 0 moves, after `stride` of them, and so on.
pub type Replay { pub readonly last: Voyage, stops: List<Voyage> }

// It ends before the first impossible move.
pub fn Replay.new(charted: Course) -> Replay {
  var last = Voyage(charted.seed)
  var stops: List<Voyage> = [last]
  for move in charted.unpacked() {
    if not last.play(move) { break }
    if last.moves.size % stride == 0 { stops.push(last) }
  }

  Replay { last, stops }
}

pub fn Replay.length(self) -> Size { @last.moves.size }

pub fn Replay.after(self, move_count: Size) -> Voyage {
  require move_count <= @length()

  var played = copy @stops[move_count / stride]
  for move in @last.moves[move_count / stride * stride..move_count] {
    if not played.play(move) { panic("a move that was played can be played again") }
  }

  played
}
