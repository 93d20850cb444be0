// Keeps the second half of a double click or tap from working what the first put in its place.
//
// Stet drops that second click. But a field or a band acts on the press, which comes before it.
import browser
import ../drawing/point { Point }

// A browser only counts presses at a mousedown, which is too late for a touch or a drag. So a
// second half is also known by being this soon, and within this many pixels.
const soon = 500ms
const near = 40.0

// Where the latest click was, if it was on a button.
var clicked: Point? = none

// Whether the pointer that went down last was following up that click.
var is_follow_up = false

pub fn guard() {
  document.on_click(event => note_click(event), capture: true)
  document.on_pointerdown(event => note_press(event), capture: true)
  document.on_touchstart(event => if @is_follow_up { drop(event) }, capture: true, passive: false)
  document.on_mousedown(event => {
    if @is_follow_up or (@clicked is not none and event.detail > 1) { drop(event) }
  }, capture: true)
}

fn note_click(event: MouseEvent) {
  @clicked = if is_on(event, "button") { place_of(event) } else { none }
  await_second_half()
}

action await_second_half() {
  restart if running

  await sleep(soon)
}

fn note_press(event: MouseEvent) {
  @is_follow_up =
    await_second_half.running and @clicked is some(at) and (place_of(event) - at).length() < near
  if @is_follow_up { drop(event) }
}

fn drop(event: Event) {
  if not is_on(event, "input, .handle") { return }
  event.prevent_default()
  event.stop_propagation()
}

fn is_on(event: Event, selector: Str) -> Bool {
  event.target_element?.closest(selector) is not none
}

fn place_of(event: MouseEvent) -> Point { Point { x: event.client_x, y: event.client_y } }
