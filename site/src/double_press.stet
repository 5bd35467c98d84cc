// Ignores the second half of a double click or tap on a button that brings a new run. That button
// has gone by then, so the press would start the train, or work whatever else lies there.
//
// The page acts on a press at different events, and stopping one of those doesn't stop the rest.
// So there are three ways, which all go by `is_second_half`:
//
// 1. Most presses act at a `click`, and a mouse on the switch acts at its `mousedown`. Both come
//    after the `pointerdown` that `judge` hears, so the window's listeners can stop them.
// 2. A finger on the switch acts at the `pointerdown` itself, before that has bubbled up to
//    `judge`. So the switch asks `stops_finger_on_switch`.
// 3. A finger on a Button acts as it lifts, if the browser will send no click. There's then nothing
//    for the window to stop, and `judge` may have gone on to another finger. So the Button asks
//    `is_second_half` about its own finger's landing.
import browser
import ./game

// A press this soon after one that brought a new run, and this near it, is half of a double press.
const longest_gap_ms = 500.0
const longest_gap_pixels = 20.0

// The lift that ended the latest press to bring a new run.
var first_half: PointerEvent? = none
var is_ignoring_press = false

pub fn note_first_half(lift: PointerEvent) { @first_half = lift }

pub fn is_second_half(press: PointerEvent) -> Bool {
  first = @first_half else return false
  press.time_stamp - first.time_stamp <= longest_gap_ms
    and (first.client_x - press.client_x).hypot(first.client_y - press.client_y)
      <= longest_gap_pixels
}

// A press is judged as it begins, so its click is ignored however late that comes.
pub fn judge(press: PointerEvent) { @is_ignoring_press = is_second_half(press) }

pub fn listen() {
  // `judge` only hears the presses inside <main>, so every press starts out allowed.
  window.on_pointerdown(_ => @is_ignoring_press = false, capture: true)

  // A rolling train's switch always works.
  window.on_mousedown(
    event => if @is_ignoring_press and not game.is_rolling { ignore(event) },
    capture: true,
  )

  // So does a click that's made by a key, whose `detail` is 0.
  window.on_click(
    event => if @is_ignoring_press and event.detail > 0 { ignore(event) },
    capture: true,
  )
}

fn ignore(event: MouseEvent) {
  event.prevent_default()
  event.stop_propagation()
}

// As with the mouse, a rolling train's switch always works.
pub fn stops_finger_on_switch(press: PointerEvent) -> Bool {
  not game.is_rolling and is_second_half(press)
}
