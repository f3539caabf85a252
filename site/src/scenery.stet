// Chooses where a place's name, animals and plants are drawn.
import ./grid { Square, row_of }
import ./place { Place }

const letters_per_square = 4.3

// `label` is the first and last of the squares that the name is written across, if it fits.
pub data Scenery { label: (Square, Square)?, animals: List<Square>, plants: List<Square> }

// This looks random but depends only on the square, so that things stay put as their place grows.
pub fn luck(square: Square) -> Size { (square * square * 7919 + square * 104_729) % 1009 }

pub fn arrange(place: Place, herd_size: Size) -> Scenery {
  label = label_span(place)
  spots =
    place.squares.sorted_by(square => (is_under(label, square), grid.is_rim(square), luck(square)))
  rarity = if place.terrain == :land { 2 } else if place.is_sea() { 11 } else { 4 }
  plants =
    spots[herd_size..].filter(square => luck(square) % rarity == 0 and not is_under(label, square))
  Scenery { label, animals: spots[..herd_size], plants }
}

fn is_under(label: (Square, Square)?, square: Square) -> Bool {
  label is some((first, last)) and first <= square <= last
}

// The name goes in the middle of the place's longest level stretch.
fn label_span(place: Place) -> (Square, Square)? {
  needed = (F64(place.title.name.size) / letters_per_square).ceil().to_int_clamped(1, 99)
  var start = 0, longest = place.squares[..0]
  for i, square in place.squares {
    first = place.squares[start]
    if square - first != i - start or row_of(square) != row_of(first) { start = i }
    if i + 1 - start >= longest.size { longest = place.squares[start..i + 1] }
  }

  if longest.size < needed { return none }
  margin = (longest.size - needed) / 2
  (longest[margin], longest[longest.size - 1 - margin])
}
