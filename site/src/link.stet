// What follows the # in a chart's link. It's these numbers in hex, which no chat program takes for
// punctuation: the format's version in 1 byte, the seed in 8, the count of moves in 2, each move in
// 2, and then a CRC-32 of all that in 4. People keep links, so this format always has to be read.
import codec
import crc
import ./course { Course, PackedMove }
import ./replay { Replay }

pub const max_moves = 1000

const version = 1
const seed_at = 1
const count_at = 9
const moves_at = 11
const checksum_size = 4

// Returns none if there are too many moves.
pub fn encode(charted: Course) -> Text? {
  claim (result is none) == (charted.moves.size > 1000)
  claim if result is some(code) { decode(code) == charted }
  claim if result is some(code) and charted.moves.size <= 40 { "#".size + code.size <= 300 }

  if charted.moves.size > max_moves { return none }
  codec.hex(to_bytes(charted))
}

fn to_bytes(charted: Course) -> List<u8> {
  require charted.moves.size < 65_536

  spec end = moves_at + 2 * charted.moves.size
  claim result.size == end + checksum_size and result[0] == version
  claim result.be64(seed_at) == u64.wrap(charted.seed)
  claim result.be16(count_at) == u16(charted.moves.size)
  claim every i, packed in charted.moves { result.be16(moves_at + 2 * i) == u16(packed) }
  claim result.be32(end) == crc.crc32(0, result[..end])

  var bytes: List<u8> = [version]
  bytes.put_be64(u64.wrap(charted.seed))
  bytes.put_be16(u16(charted.moves.size))
  for packed in charted.moves { bytes.put_be16(u16(packed)) }
  bytes.put_be32(crc.crc32(0, bytes))
  bytes
}

fn decode(code: Str) -> Course? {
  claim if result is some(charted) { charted.moves.size <= 1000 }

  // A link may be any text at all.
  claim never panics

  bytes = try codec.from_hex(code)
  count = Int(try bytes.be16(count_at))
  end = moves_at + 2 * count
  if bytes[0] != version or count > max_moves or bytes.size != end + checksum_size { return none }
  if bytes.be32(end) != crc.crc32(0, bytes[..end]) { return none }

  var moves = List<PackedMove>()
  for i in 0..count {
    moves.push(try PackedMove.of(try bytes.be16(moves_at + 2 * i)))
  }

  Course { seed: Int.wrap(try bytes.be64(seed_at)), moves }
}

pub proof fn a_link_that_is_cut_short_is_refused(charted: Course, shorter: Str) {
  require encode(charted) is some(code) and shorter.size < code.size and code.starts_with(shorter)
  claim decode(shorter) is none

  // What's left reads as the first of the same bytes, so it has fewer than its count of moves calls
  // for.
  part = codec.from_hex(shorter) else return
  whole = to_bytes(charted)
  hex_starts_alike(whole, part.size)
  codec.hex_round_trip(whole[..part.size])
}

proof fn hex_starts_alike(bytes: [u8], count: Size) {
  require count <= bytes.size

  spec (short, long) = (codec.hex_of(bytes[..count]), codec.hex_of(bytes))
  claim every i in 0..2 * count { short[i] == long[i] }

  codec.hex_digits_match_bytes(bytes[..count])
}

// Returns none if the link is damaged in any way.
pub fn follow(code: Str) -> Replay? {
  // It's taken whole, or not at all.
  claim if result is some(replayed) {
    decode(code) is some(charted)
      and replayed.last.seed == charted.seed
      and replayed.last.moves == charted.unpacked()
  }

  charted = try decode(code)
  replayed = Replay(charted)
  if replayed.length() == charted.moves.size { replayed } else { none }
}
