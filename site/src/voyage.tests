import ./sketches { at }

test "every cluster has both land and water" (shape: Shape) {
  expect shape.sketch.has('#') and shape.sketch.has('~')
}

test "each round of the deal has every shape once" (seed: Int, round: u8) {
  dealt = List.filled_by(20, number => deck.deal(seed, Int(round) * 20 + number))
  expect Shape.all.all(shape => dealt.has(shape))
}

test "every opening has six islands and a lake" {
  depths = Voyage(each(-8..8)).atlas.places.map(place => Int(place.depth))
  expect depths.sorted() == [0, 1, 1, 1, 1, 1, 1, 2]
}

test "the slot that's played gets the next cluster from the deck" {
  var game = Voyage(0)
  expect game.play(Move { slot: 1, pose: Pose {}, column: 14, row: 17 })
  expect game.play(Move { slot: 0, pose: Pose {}, column: 7, row: 17 })
  expect game.hand == [deck.deal(0, 4), deck.deal(0, 3), deck.deal(0, 2)]
  expect game.moves_left() == 38
}

test "any move at all is either played or refused" (seed: Int, moves: List<Move>) {
  var game = Voyage(seed), played = 0
  for move in moves {
    if game.play(move) { played += 1 }
  }

  expect game.moves.size == played
  expect game.atlas.place_at(at(22, 22)).title.name == "The Sea"
}

test "wherever a cluster is aimed, it fits" (seed: Int, square: Square, slot: Slot, pose: Pose) {
  game = Voyage(seed)
  expect game.patches(game.move_toward(square, slot, pose)) is not none
}

test "every shape, in every pose, can be aimed right into each corner" {
  var game = Voyage(0)
  pose = Pose { turns: each(0, 1, 2, 3), is_flipped: each(false, true) }
  for shape in Shape.all {
    game.hand[0] = shape
    for (column, row) in [(0, 0), (22, 0), (0, 22), (22, 22)] {
      covered = game.patches(game.move_toward(at(column, row), 0, pose)) else []
      expect covered.any(patch => grid.column_of(patch.square) == column.clamp(1, 21))
      expect covered.any(patch => grid.row_of(patch.square) == row.clamp(1, 21))
    }
  }
}
