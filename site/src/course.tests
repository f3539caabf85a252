import ./cluster { Cluster }
import ./deck { Shape }
import ./long_voyage

test "every cluster has tiles along its top and its left, however it's held" {
  pose = Pose { turns: each(0, 1, 2, 3), is_flipped: each(false, true) }
  for shape in Shape.all {
    tiles = Cluster(shape.sketch).posed(pose).tiles
    expect tiles.any(tile => tile.column == 0) and tiles.any(tile => tile.row == 0)
  }
}

test "each number is a different move" {
  for packed in 0..hand_size * pose_count * square_count { expect pack(unpack(packed)) == packed }
}

// Slot 1, flipped and turned three times, at column 7 and row 11, is (8 + 4 + 3) * 529 + 11 *
// 23 + 7.
test "moves are packed as they always have been" {
  expect Course(long_voyage.after(3)) == Course { seed: 20_821, moves: [8195, 4540, 11_925] }
}
