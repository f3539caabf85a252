// The map as something to play on, by mouse, finger or keys.
import browser
import ./aim
import ./chart { Chart }
import ./game
import ./grid { Square, column_of, row_of, side }
import ./shoreline { Point, unit }
import ./voyage { Outcome }

// A tap brings the cluster to the finger. A drag moves it from where it is, so that the finger
// needn't hide it.
type Gesture = idle | click | tap(finger: Int, at: Square) | drag(finger: Int, at: Square)

var gesture = Gesture.idle
var aim_before_touch: Square? = none
var is_pinching = false

// The next cluster doesn't appear until the mouse is half a square from where it placed the last.
// That leaves the new shore in view, and stops a double click from placing two.
var last_clicked: Point? = none

pub view Board() {
  <div
    id="board"
    tabindex="0"
    role="application"
    aria-label="The map. The arrow keys move your cluster, and Enter places it."
    on.mount={window.on_pointerdown(pressed => watch_for_pinch(pressed), capture: true)}
    on.pointerenter={reclaim_keys()}
    on.pointerdown={press(event)}
    on.pointermove={if event.touch { slide(event) } else { hover(event) }}
    on.pointerup={release(event)}
    on.pointercancel={@gesture = :idle}
    on.pointerleave={if aim.is_by_mouse and not event.touch { aim.withdraw() }}
    on.contextmenu.prevent={if aim.is_by_mouse { aim.turn() }}
    on.keydown={steer(event)}
  >
    <Chart>
      if aim.outcome is some(outcome) { <Ghost outcome={outcome}/> }
    </Chart>
  </div>
}

// The held cluster, over the places that it would make and those that it would set back.
view Ghost(outcome: Outcome) {
  for i, item in outcome.events key i {
    if item.is_birth() {
      <path class="promised" d={shoreline.footprint(outcome.atlas, item.id)}/>
    } else if item.is_setback() {
      <path class="threatened" d={shoreline.footprint(game.current.atlas, item.id)}/>
    }
  }
  <g class="held" class.harmful={outcome.is_harmful()}>
    for i, patch in outcome.patches key i {
      center = shoreline.center_of(patch.square)
      <rect
        class="tile tile-{patch.terrain.name}"
        x={center.x - unit / 2.0}
        y={center.y - unit / 2.0}
        width={unit}
        height={unit}
        rx="8"
      />
    }
  </g>
}

// This is measured in squares, from the map's top left corner.
fn position_of(event: PointerEvent) -> Point {
  Point { x: event.x / event.width * F64(side), y: event.y / event.height * F64(side) }
}

fn square_under(event: PointerEvent) -> Square? {
  position = position_of(event)
  grid.square_at(try position.x.floor().to_int(), try position.y.floor().to_int())
}

fn is_resting(event: PointerEvent) -> Bool {
  @last_clicked is some(clicked) and clicked.distance_to(position_of(event)) < 0.5
}

// While the family tree has the focus, it takes every letter as a search, and so R wouldn't turn.
fn reclaim_keys() {
  if not Window.find("[role=tree]:focus", "id").is_empty() { Window.focus("board") }
}

// This hears every press before the map does, since either finger of a pinch may land off the map.
// The first often slides before the second lands, so what it did is taken back.
fn watch_for_pinch(event: browser.PointerEvent) {
  @is_pinching = not event.is_primary
  if @is_pinching and @gesture is :tap(_, _) | :drag(_, _) {
    if @aim_before_touch is some(square) { aim.point_at(square) } else { aim.withdraw() }
  }

  @gesture = :idle
}

fn press(event: PointerEvent) {
  square = square_under(event) else return
  if @is_pinching { return }
  if event.touch {
    @aim_before_touch = aim.target
    aim.point_at(aim.target else square)
    @gesture = :tap(event.id, square)
  } else if event.button == 0 and not event.ctrl {
    aim.point_at(square, by_mouse: true)
    @gesture = if is_resting(event) { :idle } else { :click }
    @last_clicked = none
  }
}

fn hover(event: PointerEvent) {
  square = square_under(event) else return aim.withdraw()
  if is_resting(event) { return }
  @last_clicked = none
  aim.point_at(square, by_mouse: true)
}

fn slide(event: PointerEvent) {
  to = square_under(event) else return
  match @gesture {
    :tap(finger, from) | :drag(finger, from) if finger == event.id and from != to => {
      aim.nudge(column_of(to) - column_of(from), row_of(to) - row_of(from))
      @gesture = :drag(finger, to)
    }
    else => {}
  }
}

fn release(event: PointerEvent) {
  match @gesture {
    :click => {
      aim.place()
      @last_clicked = position_of(event)
    }
    :tap(finger, _) | :drag(finger, _) if finger != event.id => return
    :tap(_, square) => aim.point_at(square)
    :drag(_, _) | :idle => {}
  }

  @gesture = :idle
}

fn steer(event: KeyEvent) {
  if event.alt or event.ctrl or event.meta { return }
  match event.key {
    "ArrowLeft" => aim.nudge(-1, 0)
    "ArrowRight" => aim.nudge(1, 0)
    "ArrowUp" => aim.nudge(0, -1)
    "ArrowDown" => aim.nudge(0, 1)
    "Enter" | " " => aim.place()
    "Escape" => aim.withdraw()
    else => return
  }

  @gesture = :idle
  event.prevent_default()
}
