// A press in a dialog can close it, or move what's in it. The second press of a double click or tap
// is then an echo, which would land on something that nobody aimed at, so nothing gets to hear it.
import browser
import ./world/vector { Vector }

// A double click usually has half a second, and this leaves a little over.
const echo_ms = 600.0

// How many pixels the second press can stray from the first.
const mouse_drift = 24.0
const finger_drift = 48.0

data Click { target: Element, pixel: Vector }

// A click in a dialog or on its backdrop, for as long as it can have an echo.
var recent: Click? = none

// Whether the latest press is an echo. That settles it for all of the press's events.
var is_echoing = false

// These capture at the window, so they cover every dialog and whatever is under it.
pub fn drop_echoes() {
  window.on_pointerdown(event => hear_press(event), capture: true)
  window.on_pointerup(event => drop_if_echoing(event), capture: true)
  window.on_mousedown(event => drop_if_echoing(event), capture: true)
  window.on_touchstart(event => drop_if_echoing(event), capture: true, passive: false)
  window.on_click(event => hear_click(event), capture: true)
}

// Any other press ends the double click.
fn hear_press(event: browser.PointerEvent) {
  @is_echoing = is_echo(event)
  if not @is_echoing { @recent = none }
  drop_if_echoing(event)
}

fn hear_click(event: MouseEvent) {
  // A key's click has a count of 0, and is no part of a press.
  if event.detail == 0 { return }
  if @is_echoing { return drop_if_echoing(event) }
  target = event.target_element else return
  if target.closest("dialog") is not none { remember(Click { target, pixel: pixel_of(event) }) }
}

action remember(click: Click) {
  restart if running

  // Opening a cliff can keep the page busy for longer than a double click takes. So this goes by
  // frames, each of which comes after any press that has been kept waiting.
  @recent = click
  start = await Window.next_frame()
  var now = start
  while now - start < echo_ms { now = await Window.next_frame() }
  @recent = none
}

fn is_echo(press: browser.PointerEvent) -> Bool {
  click = @recent else return false
  drift = if press.pointer_type == "mouse" { mouse_drift } else { finger_drift }
  pixel_of(press).distance_to(click.pixel) <= drift
    and not click.target.is_same_node(press.target_element)
}

fn pixel_of(event: MouseEvent) -> Vector { Vector { x: event.client_x, y: event.client_y } }

fn drop_if_echoing(event: Event) {
  if not @is_echoing { return }
  event.prevent_default()
  event.stop_immediate_propagation()
}
