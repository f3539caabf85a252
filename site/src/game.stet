// The voyage that's being played.
import ./voyage { Move, Voyage }

pub var current = Voyage(0)

pub fn play(move: Move) { _ = @current.play(move) }
