// One game: a map, a hand of clusters, and the moves so far.
import json { Json }
import ./atlas { Atlas }
import ./cluster { Cluster, Pose }
import ./deck { Shape }
import ./grid { Grid, Patch, Square, square_count }
import ./news { Event }
import ./wildlife

// The score is recorded after this many moves, though the player may go on building.
pub const length = 40
pub const hand_size = 3

pub type Slot = Int where 0 <= it < hand_size

// The column and the row are those of the cluster's top left corner.
pub data Move is Json { slot: Slot, pose: Pose, column: Int, row: Int }

pub data LogEntry { key move_number: Size, events: List<Event> }

pub type Voyage {
  pub readonly seed: Int,
  pub readonly atlas: Atlas,
  pub readonly hand: List<Shape>,
  pub readonly moves: List<Move> = [],
  pub readonly log: List<LogEntry> = [],
}
  claim @hand.size == hand_size

pub fn Voyage.new(seed: Int) -> Voyage {
  hand = List.filled_by(hand_size, number => deck.deal(seed, number))
  Voyage { seed, atlas: Atlas(seed).after(deck.opening(seed)), hand }
}

pub fn Voyage.moves_left(self) -> Size { max(0, length - @moves.size) }

pub fn Voyage.is_at_finish(self) -> Bool { @moves.size == length }

pub fn Voyage.score(self) -> Int { wildlife.score(@atlas) }

pub fn Voyage.cluster(self, slot: Slot, pose: Pose) -> Cluster {
  claim cluster.is_posed(result, Cluster(@hand[slot].sketch), pose)

  Cluster(@hand[slot].sketch).posed(pose)
}

// Returns none if the cluster doesn't fit on the map there.
pub fn Voyage.patches(self, move: Move) -> List<Patch>? {
  @cluster(move.slot, move.pose).patches_at(move.column, move.row)
}

// What a move would do.
pub data Outcome { patches: List<Patch>, atlas: Atlas, events: List<Event> }

pub fn Outcome.is_harmful(self) -> Bool { @events.any(it => it.is_setback()) }

// A square that's under a tile takes that tile's terrain, and every other square is left alone.
spec fn is_laid(after: Grid, before: Grid, held: Cluster, column: Int, row: Int) -> Bool {
  every square in 0..square_count {
    if any tile in held.tiles { tile.lands_on(square, column, row) } {
      any tile in held.tiles {
        tile.lands_on(square, column, row) and after.at(square) == tile.terrain
      }
    } else {
      after.at(square) == before.at(square)
    }
  }
}

pub fn Voyage.preview(self, move: Move) -> Outcome? {
  spec held = @cluster(move.slot, move.pose)

  // A cluster can go anywhere that's inside the rim.
  claim (result is not none) == held.fits_at(move.column, move.row)

  // The preview is the old map with the held cluster on it.
  claim if result is some(shown) {
    held.covers(shown.patches, move.column, move.row)
      and is_laid(shown.atlas.regions.grid, @atlas.regions.grid, held, move.column, move.row)
  }

  // It takes just one turn, so all that's claimed of a turn's names and news holds for it.
  claim if result is some(shown) {
    shown.atlas == @atlas.after(shown.patches) and shown.events == news.between(@atlas, shown.atlas)
  }

  // The player is warned just when a place would be wiped out or brought nearer to the sea.
  claim if result is some(shown) {
    shown.is_harmful() == any was in @atlas.places { news.is_set_back(was, shown.atlas) }
  }

  patches = try @patches(move)
  atlas = @atlas.after(patches)
  events = news.between(@atlas, atlas)
  Outcome { patches, atlas, events }
}

// Returns false if the cluster doesn't fit on the map there.
pub fn Voyage.play(edit self, move: Move) -> Bool {
  claim result == (old self).cluster(move.slot, move.pose).fits_at(move.column, move.row)
  claim result == ((old self).patches(move) is not none)
  claim if result { @moves == old @moves + [move] } else { identical(self, old self) }

  // A move does just what its preview showed.
  claim if (old self).preview(move) is some(shown) { @atlas == shown.atlas }

  // The log gains just what was forecast, and a move with nothing to tell isn't in it.
  claim if (old self).preview(move) is some(shown) {
    if shown.events.is_empty() {
      @log == old @log
    } else {
      @log == old @log + [LogEntry { move_number: @moves.size, events: shown.events }]
    }
  }

  // The slot gets the next cluster of the same deal, and the rest of the hand stays as it was.
  claim @seed == old @seed
  claim if result {
    @hand[move.slot] == deck.deal(@seed, hand_size + (old @moves).size)
  }

  claim every slot in 0..hand_size { slot == move.slot or @hand[slot] == (old @hand)[slot] }

  // Working out a move always comes to an end.
  claim terminates

  outcome = @preview(move) else return false
  @atlas = outcome.atlas
  @hand[move.slot] = deck.deal(@seed, hand_size + @moves.size)
  @moves.push(move)
  if not outcome.events.is_empty() {
    @log.push(LogEntry { move_number: @moves.size, events: outcome.events })
  }

  true
}

// What the last move did.
pub fn Voyage.latest_events(self) -> [Event] {
  if @log.last() is some(entry) and entry.move_number == @moves.size { entry.events } else { [] }
}

// The move that puts a cluster's middle on this square, or as near to it as will fit.
pub fn Voyage.move_toward(self, square: Square, slot: Slot, pose: Pose) -> Move {
  held = @cluster(slot, pose)
  column = fitted(grid.column_of(square), held.width)
  Move { slot, pose, column, row: fitted(grid.row_of(square), held.height) }
}

fn fitted(middle: Int, span: Int) -> Int { (middle - span / 2).clamp(1, grid.side - 1 - span) }
