// The map as something to play on, by mouse, finger or keys.
import ./aim
import ./game
import ./map_view { MapView }
import ./pointer
import ./shoreline { unit }
import ./voyage { Outcome }

pub view Board() {
  <div
    id="board"
    tabindex="0"
    role="application"
    aria-label="The map. The arrow keys move your cluster, and Enter places it."
    on.mount={pointer.listen()}
    on.pointerenter={reclaim_keys()}
    on.pointerdown={pointer.press(event)}
    on.pointermove={if event.touch { pointer.slide(event) } else { pointer.hover(event) }}
    on.pointerup={pointer.release(event)}
    on.pointercancel={pointer.cancel_gesture()}
    on.pointerleave={if aim.is_by_mouse and not event.touch { aim.withdraw() }}
    on.contextmenu.prevent={if aim.is_by_mouse { aim.turn() }}
    on.keydown={steer(event)}
  >
    <MapView>
      if aim.outcome is some(outcome) { <Ghost outcome={outcome}/> }
    </MapView>
  </div>
}

// The held cluster, over the places that it would make and those that it would set back.
view Ghost(outcome: Outcome) {
  for i, item in outcome.events key i {
    if item.is_birth() {
      <path class="promised" d={shoreline.footprint(outcome.atlas, item.id)}/>
    } else if item.is_setback() {
      <path class="threatened" d={shoreline.footprint(game.current.atlas, item.id)}/>
    }
  }
  <g class="held" class.harmful={outcome.is_harmful()}>
    for i, patch in outcome.patches key i {
      center = shoreline.center_of(patch.square)
      <rect
        class="tile tile-{patch.terrain.name}"
        x={center.x - unit / 2.0}
        y={center.y - unit / 2.0}
        width={unit}
        height={unit}
        rx="8"
      />
    }
  </g>
}

// While the family tree has the focus, it takes every letter as a search, and so R wouldn't turn.
fn reclaim_keys() {
  if not Window.find("[role=tree]:focus", "id").is_empty() { Window.focus("board") }
}

fn steer(event: KeyEvent) {
  if event.alt or event.ctrl or event.meta { return }
  match event.key {
    "ArrowLeft" => aim.nudge(-1, 0)
    "ArrowRight" => aim.nudge(1, 0)
    "ArrowUp" => aim.nudge(0, -1)
    "ArrowDown" => aim.nudge(0, 1)
    "Enter" | " " => aim.place()
    "Escape" => aim.withdraw()
    else => return
  }

  pointer.cancel_gesture()
  event.prevent_default()
}
