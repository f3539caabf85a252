// A voyage's deal and moves, packed small. They're all that it takes to make its map again. Charts
// and links hold these numbers, so changing the packing would rewrite them.
import json { Json }
import ./cluster { Pose }
import ./grid { square_count }
import ./voyage { Move, Voyage, hand_size }

const pose_count = 8

pub type PackedMove = Int where 0 <= it < hand_size * pose_count * square_count

pub data Course is Json { seed: Int, moves: List<PackedMove> }

// Every cluster has tiles along its top and its left, so one that fits has its corner on the map.
fn pack(move: Move) -> PackedMove {
  claim unpack(result) == move

  corner = grid.square_at(move.column, move.row) else panic("a move that was played is on the map")
  pose = move.pose.turns + if move.pose.is_flipped { 4 } else { 0 }
  (move.slot * pose_count + pose) * square_count + corner
}

fn unpack(packed: PackedMove) -> Move {
  (held, corner) = (packed / square_count, packed % square_count)
  Move {
    slot: held / pose_count,
    pose: Pose { turns: held % 4, is_flipped: held % pose_count >= 4 },
    column: grid.column_of(corner),
    row: grid.row_of(corner),
  }
}

pub fn Course.new(played: Voyage) -> Course {
  claim result.seed == played.seed and result.unpacked() == played.moves

  Course { seed: played.seed, moves: played.moves.map(pack) }
}

pub fn Course.unpacked(self) -> List<Move> { @moves.map(unpack) }
