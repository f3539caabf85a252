import ./long_voyage

fn code_of(charted: Course) -> Text { encode(charted) else panic("there are too many moves") }

// Python's struct and zlib made this one. If it fails, links that people have sent would break.
test "the bay's link is as it always has been" {
  expect encode(Course { seed: 0, moves: [14 * 23 + 11] }) == "0100000000000000000001014dc256f95c"
}

test "a link gives back any seed and any moves" (charted: Course) {
  expect decode(code_of(charted)) == charted
}

test "a link's voyage is the one that was played" {
  played = long_voyage.after(each(0, 40, 161))
  expect follow(code_of(Course(played)))?.last == played
}

test "a link can have any seed" {
  seed = each(Int.min_value(), -1, 999_999_999, Int.max_value())
  expect follow(code_of(Course { seed, moves: [5 * 23 + 5] }))?.last.seed == seed
}

test "a link is refused if it's cut short, added to, or has any one character changed" {
  code = code_of(Course(long_voyage.after(40)))
  expect decode(code) is not none and decode(code + "00") is none
  for i in 0..code.size {
    expect decode(code[..i]) is none
    for other in "0123456789abcdefg-é".chars {
      changed = "{code[..i]}{other}{code[i + 1..]}"
      expect changed == code or decode(changed) is none
    }
  }
}

test "a link is refused whole if any move is impossible" {
  var charted = Course(long_voyage.after(12))
  charted.moves[each(0, 1, 11)] = each(5, 5 * 23, 21 * 23 + 5)
  expect decode(code_of(charted)) == charted and follow(code_of(charted)) is none
}

test "there's a link for 1,000 moves, and none for 1,001, even one that's made by hand" {
  var charted = Course { seed: 0, moves: List.filled(1000, 5 * 23 + 5) }
  expect follow(code_of(charted))?.length() == 1000
  charted.moves.push(5 * 23 + 5)
  expect encode(charted) is none and follow(codec.hex(to_bytes(charted))) is none
}

test "a link is refused for an unknown version or move, even if its checksum is right" {
  var bytes = to_bytes(Course { seed: 0, moves: [5 * 23 + 5] })
  bytes.truncate(bytes.size - checksum_size)
  bytes[each(0, moves_at)] = 200
  bytes.put_be32(crc.crc32(0, bytes))
  expect decode(codec.hex(bytes)) is none
}
