// What outlasts a voyage: the field guide's sightings, and the best score.
import json { Json }
import ./nesting { Depth }
import ./voyage { Voyage }
import ./wildlife

// Every opening has a lake, so its animals and those above it are known from the start.
pub type Records { pub readonly deepest: Depth = 2, pub readonly best_score: Int = 0 }
  // Nothing takes back a sighting or a best score.
  claim every method { @deepest >= old @deepest and @best_score >= old @best_score }

pub Records is Json

pub fn Records.new() -> Records { Records {} }

pub fn Records.note(edit self, played: Voyage) {
  // Every animal on the map has now been sighted, and none is sighted without being there.
  claim every place in played.atlas.places { place.depth <= @deepest }
  claim @deepest == old @deepest or any place in played.atlas.places { place.depth == @deepest }

  // Only the score after just 40 moves counts, and only if it's better.
  spec is_better = played.moves.size == 40 and wildlife.score(played.atlas) > old @best_score
  claim @best_score == if is_better { wildlife.score(played.atlas) } else { old @best_score }

  @deepest = max(@deepest, played.atlas.deepest().depth)
  if played.is_at_finish() { @best_score = max(@best_score, played.score()) }
}

pub fn Records.add(edit self, other: Records) {
  // Nothing of the other's is lost, and nothing is made up.
  claim @deepest >= other.deepest and @best_score >= other.best_score
  claim @deepest == old @deepest or @deepest == other.deepest
  claim @best_score == old @best_score or @best_score == other.best_score

  @deepest = max(@deepest, other.deepest)
  @best_score = max(@best_score, other.best_score)
}
