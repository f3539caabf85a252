// The chart that's being viewed in place of the voyage, if there is one.
import ./aim
import ./course { Course }
import ./game
import ./replay { Replay }
import ./voyage { Voyage }

var viewed: Replay? = none
pub var move_number: Size = 0

pub live is_open = @viewed is not none
pub live last_move = @viewed?.length() else 0

// What the map, the figures, the tree and the log are of.
pub live shown: Voyage = @viewed?.after(@move_number) else game.current

pub fn open(charted: Course) {
  @viewed = Replay(charted)
  @move_number = @last_move
  aim.withdraw()
}

pub fn close() { @viewed = none }

pub fn go_to(number: Int) { @move_number = number.clamp(0, @last_move) }

pub fn step(by_moves: Int) { go_to(@move_number + by_moves) }
