// Turns what a mouse or a finger does on the map into aiming and placing.
import browser
import ./aim
import ./grid { Square, column_of, row_of, side }

// `at` is the square under the finger, and `aim_before` is where the cluster was when it landed.
data Touch { finger: Int, at: Square, aim_before: Square? }

// What the latest press is turning out to be.
type Gesture =
  | idle
  | click        // It places the cluster when the button is let go.
  | tap(Touch)   // It brings the cluster to the finger.
  | drag(Touch)  // It moves the cluster from where it is, so that the finger needn't hide it.
  | pinch        // Another finger was already down, so this one doesn't aim.

// This is measured in squares, from the map's top left corner.
data Spot { column: F64, row: F64 }

var gesture = Gesture.idle

// Where the mouse placed the last cluster, until it moves on. The next one doesn't appear while it
// rests there, which leaves the new shore in view and stops a double click from placing two. This
// outlasts any gesture. A double click that begins on a dialog is stopped by double_clicks.stet.
var resting_at: Spot? = none

// Either finger of a pinch may land off the map, so this hears every press before the map does.
pub fn listen() {
  window.on_pointerdown(event => begin_gesture(event), capture: true)
}

// Any press ends the gesture before it.
fn begin_gesture(event: browser.PointerEvent) {
  if event.is_primary { @gesture = :idle } else { begin_pinch() }
}

// The first finger often slides before the second lands, so what it did is taken back.
fn begin_pinch() {
  if @gesture is :tap(touch) | :drag(touch) {
    if touch.aim_before is some(square) { aim.point_at(square) } else { aim.withdraw() }
  }

  @gesture = :pinch
}

pub fn cancel_gesture() { @gesture = :idle }

pub fn press(event: PointerEvent) {
  square = square_under(event) else return
  if @gesture is :pinch { return }
  if event.touch {
    @gesture = :tap(Touch { finger: event.id, at: square, aim_before: aim.target })
    aim.point_at(aim.target else square)
  } else if event.button == 0 and not event.ctrl {
    aim.point_at(square, by_mouse: true)
    @gesture = if is_resting(event) { :idle } else { :click }
    @resting_at = none
  }
}

pub fn hover(event: PointerEvent) {
  square = square_under(event) else return aim.withdraw()
  if is_resting(event) { return }
  @resting_at = none
  aim.point_at(square, by_mouse: true)
}

pub fn slide(event: PointerEvent) {
  to = square_under(event) else return
  if @gesture is :tap(touch) | :drag(touch) and touch.finger == event.id and touch.at != to {
    aim.nudge(column_of(to) - column_of(touch.at), row_of(to) - row_of(touch.at))
    @gesture = :drag(Touch { ..touch, at: to })
  }
}

pub fn release(event: PointerEvent) {
  match @gesture {
    :click => {
      aim.place()
      @resting_at = spot_of(event)
    }
    :tap(touch) | :drag(touch) if touch.finger != event.id => return
    :tap(touch) => aim.point_at(touch.at)
    :drag(_) | :pinch | :idle => {}
  }

  @gesture = :idle
}

fn spot_of(event: PointerEvent) -> Spot {
  Spot { column: event.x / event.width * F64(side), row: event.y / event.height * F64(side) }
}

fn square_under(event: PointerEvent) -> Square? {
  spot = spot_of(event)
  grid.square_at(try spot.column.floor().to_int(), try spot.row.floor().to_int())
}

// The mouse hasn't moved on until it's half a square away.
fn is_resting(event: PointerEvent) -> Bool {
  rest = @resting_at else return false
  now = spot_of(event)
  (rest.column - now.column).hypot(rest.row - now.row) < 0.5
}
