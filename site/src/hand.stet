// The three clusters to choose from.
import icons { Icon }
import ./aim
import ./cluster { Cluster }
import ./game

pub view Hand() {
  <div class="hand" role="group" aria-label="Your clusters">
    for slot, shape in game.current.hand key slot {
      <button
        class="plain"
        aria-label="Cluster {slot + 1}: {shape.label}"
        aria-pressed={slot == aim.slot}
        on.click={if slot == aim.slot { aim.turn() } else { aim.choose(slot) }}
      >
        <Diagram cluster={game.current.cluster(slot, aim.poses[slot])}/>
        {shape.label}
      </button>
    }
  </div>
  <div class="tools">
    <button data-tip="Or right-click the map" data-tip-keys="R" on.click={aim.turn()}>
      <Icon name={icons.rotate_cw}/>"Turn"
    </button>
    <button data-tip="Swap left and right" data-tip-keys="F" on.click={aim.flip()}>
      <Icon name={icons.flip_horizontal_2}/>"Flip"
    </button>
    <button disabled={not game.can_undo} on.click={game.undo_move()}>
      <Icon name={icons.undo_2}/>"Undo"
    </button>
    <button disabled={not game.can_redo} on.click={game.redo_move()}>
      <Icon name={icons.redo_2}/>"Redo"
    </button>
  </div>
}

view Diagram(cluster: Cluster) {
  <svg viewBox="{cluster.width * 5 - 26} {cluster.height * 5 - 26} 52 52" aria-hidden="true">
    for i, tile in cluster.tiles key i {
      <rect
        class="tile tile-{tile.terrain.name}"
        x={tile.column * 10}
        y={tile.row * 10}
        width="10"
        height="10"
        rx="2.4"
      />
    }
  </svg>
}
