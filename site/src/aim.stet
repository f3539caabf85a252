// The cluster that the player is holding, and where they're holding it.
import ./cluster { Pose }
import ./game
import ./grid { Square }
import ./splash
import ./voyage { Outcome, Slot }

pub var slot: Slot = 0
pub var poses = List.filled(voyage.hand_size, Pose {})
pub var target: Square? = none

// A mouse places a cluster by clicking, but a finger needs a button for that.
pub var is_by_mouse = false

live move = @target.map(square => game.current.move_toward(square, @slot, @poses[@slot]))
pub live outcome: Outcome? = if @move is some(move) { game.current.preview(move) } else { none }

pub fn choose(chosen: Slot) { @slot = chosen }
pub fn turn() { @poses[@slot] = @poses[@slot].turned() }
pub fn flip() { @poses[@slot] = @poses[@slot].flipped() }
pub fn withdraw() { @target = none }

pub fn point_at(square: Square, by_mouse: Bool = false) {
  @target = square
  @is_by_mouse = by_mouse
}

// This starts from where the cluster is drawn, which near the rim may not be where it was aimed.
pub fn nudge(across: Int, down: Int) {
  from = @move else return point_at(grid.square_count / 2)
  held = game.current.cluster(from.slot, from.pose)
  point_at(
    grid.nearest_square(from.column + held.width / 2 + across, from.row + held.height / 2 + down)
  )
}

pub fn place() {
  (some(chosen), some(landing)) = (@move, @outcome) else return
  splash.start(landing.patches.map(patch => patch.square))
  game.play(chosen)
  @poses[@slot] = Pose {}
  withdraw()
}

pub fn reset() {
  @slot = 0
  @poses.fill(Pose {})
  withdraw()
}
