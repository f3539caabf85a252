// When the page opens on today's deal, in place of the voyage. Days are numbered as their seeds
// are.
import ./deck
import ./voyage { Voyage }

// `played_on` is none for a voyage that was saved before days of play were recorded.
pub fn gives_way(played: Voyage, played_on: Int?, today: Int) -> Bool {
  spec is_earlier_deal = 0 <= played.seed <= 99_999 and played.seed < today
  spec is_left_alone = played_on is some(day) and day < today
  claim result == (is_earlier_deal and played.moves.size is 0 | 40 and is_left_alone)

  // Nobody loses their place in a voyage, or has one taken from them on the day that they played
  // it.
  claim if 1 <= played.moves.size <= 39 or played.moves.size >= 41 { not result }
  claim if played_on == today or played.seed == today { not result }

  last_played = played_on else return false
  is_at_rest = played.moves.is_empty() or played.is_at_finish()
  deck.is_date(played.seed) and played.seed < today and is_at_rest and last_played < today
}
