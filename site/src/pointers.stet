// Watches the mouse and the fingers on the whole window, for what no one button can see.
import browser
import ./game

// A press this soon after one that brought a new run, and this near it, is half of a double press.
const double_press_ms = 500.0
const double_press_pixels = 20.0

var fingers = Set<Int>()

// Whether two have been down together, since the last time that one landed alone.
pub var has_had_two_fingers = false

// The lift that ended the latest press to bring a new run.
var first_half: PointerEvent? = none
var is_ignoring_press = false

pub fn listen() {
  window.on_pointerdown(event => land(event), capture: true)
  window.on_pointerup(event => _ = @fingers.swap_remove(event.pointer_id), capture: true)
  window.on_pointercancel(event => _ = @fingers.swap_remove(event.pointer_id), capture: true)

  // A rolling train's switch always works, and so does a click that's made by a key.
  window.on_mousedown(
    event => if @is_ignoring_press and not game.is_rolling { ignore(event) },
    capture: true,
  )
  window.on_click(
    event => if @is_ignoring_press and event.detail > 0 { ignore(event) },
    capture: true,
  )
}

fn land(event: browser.PointerEvent) {
  @is_ignoring_press = false
  if event.pointer_type == "mouse" { return }
  _ = @fingers.add(event.pointer_id)
  @has_had_two_fingers = @fingers.size > 1
}

pub fn note_new_run(lift: PointerEvent) { @first_half = lift }

pub fn is_second_half(press: PointerEvent) -> Bool {
  first = @first_half else return false
  press.time_stamp - first.time_stamp <= double_press_ms
    and distance(first, press) <= double_press_pixels
}

// A press is judged as it begins, so its click is ignored however late that comes.
pub fn judge(press: PointerEvent) { @is_ignoring_press = is_second_half(press) }

fn ignore(event: MouseEvent) {
  event.prevent_default()
  event.stop_propagation()
}

pub fn distance(one: PointerEvent, other: PointerEvent) -> F64 {
  (one.client_x - other.client_x).hypot(one.client_y - other.client_y)
}
