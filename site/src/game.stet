// The voyage that's being played.
import ./nesting { Depth }
import ./voyage { Move, Voyage }

pub var current = Voyage(0)
pub var deepest_seen: Depth = 2

pub fn play(move: Move) {
  if not @current.play(move) { return }
  @deepest_seen = max(@deepest_seen, @current.atlas.deepest().depth)
}
