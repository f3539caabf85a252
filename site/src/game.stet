// The voyage that's being played.
import ./voyage { Voyage }

pub var current = Voyage(0)
