// Once a click or a tap has closed a dialog or a message, the rest of a double click would fall on
// whatever was behind it. Stet drops that only if it's a button, and so not on the map.
// A double click that begins on the map is stopped by `resting_at`, in pointer.stet.
import browser

const pause = 500ms
const reach_in_pixels = 30.0

// `cover` is the dialog or the message that was pressed. `x` and `y` are pixels of the window.
data Press { x: F64, y: F64, cover: browser.Element }

var last_press: Press? = none
var is_ignoring = false

pub fn listen() {
  window.on_pointerdown(event => ignore_if_second_press(event), capture: true)
  window.on_mousedown(event => drop_if_ignoring(event), capture: true)
  window.on_pointerup(event => drop_if_ignoring(event), capture: true)
  window.on_click(event => pause_after_click(event), capture: true)
}

// This starts once the page has been drawn, which takes a while if a long chart is being replayed.
action wait_for_second_click() {
  restart if running

  await next_draw()
  await sleep(pause)
}

// What's decided as a press begins holds for the rest of its events.
fn ignore_if_second_press(event: browser.PointerEvent) {
  (x, y) = (event.client_x, event.client_y)
  @is_ignoring = wait_for_second_click.running
    and @last_press is some(last)
    and not last.cover.is_connected
    and (last.x - x).hypot(last.y - y) <= reach_in_pixels
  if @is_ignoring { return drop_if_ignoring(event) }
  @last_press =
    event.target_element?.closest("dialog, .toast, .notices").map(cover => Press { x, y, cover })
}

fn drop_if_ignoring(event: Event) {
  if not @is_ignoring { return }
  event.stop_propagation()
  event.prevent_default()
}

// A click on a cover starts the pause, and one that's ignored starts it again.
fn pause_after_click(event: browser.PointerEvent) {
  // A key can click too.
  if event.detail == 0 { return }
  drop_if_ignoring(event)
  if @last_press is not none { wait_for_second_click() }
}
