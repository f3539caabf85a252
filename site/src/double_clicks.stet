// Once a click or a tap has closed a dialog or a message, the rest of a double click would fall on
// whatever was behind it. Stet drops that only if it's a button, and so not on the map.
import browser
import ./shoreline { Point }

const pause = 500ms
const reach_in_pixels = 30.0

// `cover` is the dialog or the message that was pressed.
data Press { at: Point, cover: browser.Element }

var last_press: Press? = none
var is_ignoring = false

pub fn listen() {
  window.on_pointerdown(event => judge(event), capture: true)
  window.on_mousedown(event => screen_out(event), capture: true)
  window.on_pointerup(event => screen_out(event), capture: true)
  window.on_click(event => finish(event), capture: true)
}

// This starts once the page has been drawn, which takes a while if a long chart is being replayed.
action wait_for_second_click() {
  restart if running

  await next_draw()
  await sleep(pause)
}

fn judge(event: browser.PointerEvent) {
  at = Point { x: event.client_x, y: event.client_y }
  @is_ignoring = wait_for_second_click.running
    and @last_press is some(last)
    and not last.cover.is_connected
    and last.at.distance_to(at) <= reach_in_pixels
  if @is_ignoring { return screen_out(event) }
  @last_press =
    event.target_element?.closest("dialog, .toast, .notices").map(cover => Press { at, cover })
}

fn screen_out(event: Event) {
  if not @is_ignoring { return }
  event.stop_propagation()
  event.prevent_default()
}

fn finish(event: browser.PointerEvent) {
  // A key can click too.
  if event.detail == 0 { return }
  screen_out(event)
  if @last_press is not none { wait_for_second_click() }
}
