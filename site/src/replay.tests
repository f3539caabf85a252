import ./long_voyage

test "a replay has the voyage just as it was after each move" {
  saved = long_voyage.recording()
  replayed = Replay(Course(long_voyage.after(161)))
  var played = Voyage(saved.seed)
  expect replayed.length() == 161 and replayed.after(0) == played
  for i, move in saved.moves { expect played.play(move) and replayed.after(i + 1) == played }
}

test "a replay ends before its first impossible move" {
  var charted = Course(long_voyage.after(12))
  at = each(0, 9, 10, 11)
  charted.moves[at] = 0
  replayed = Replay(charted)
  expect replayed.length() == at and replayed.after(at) == long_voyage.after(at)
}
