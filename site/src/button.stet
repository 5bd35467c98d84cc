// A button that works whatever else happens while it's being pressed.
import ./double_press
import ./fingers

// A finger that moves less than this many pixels hasn't slid, even if it was just off the button.
const wobble = 10.0

// How the button was when a finger landed on it, or the mouse's button went down.
data Landing { event: PointerEvent, was_disabled: Bool, was_on: Bool }

// For a button that turns something on and off, `on.press` is given what the player asked for,
// which is the opposite of `is_on` as it was when the press began.
//
// One that `brings_new_run` goes away and leaves the game under the pointer, so the second half of
// a double press on it is ignored, as double_press.stet explains.
pub view Button(
  disabled: Bool = false,
  is_on: Bool = false,
  brings_new_run: Bool = false,
  children: view(),
  on.press: Bool,
  ...button,
) {
  var landing: Landing? = none
  var last_lift = PointerEvent {}
  var skips_click = false

  fn press(began: Landing) {
    if began.was_disabled { return }
    if brings_new_run { double_press.note_first_half(@last_lift) }
    on.press(not began.was_on)
  }

  // A browser sends no click if another finger has been down, or if the button has been disabled
  // meanwhile. So then this acts as the finger lifts, and stops any click that would follow.
  fn lift(event: PointerEvent) {
    @last_lift = event
    @skips_click = event.touch and (fingers.have_overlapped or disabled)
    if not @skips_click { return }
    began = @landing else return
    if began.ends_on_button(event) and not double_press.is_second_half(began.event) { press(began) }
  }

  // A click that's made by a key has no count, and no landing.
  fn click(event: PointerEvent) {
    if @landing.take() is some(began) and event.click_count > 0 {
      press(began)
    } else {
      on.press(not is_on)
    }
  }

  <button
    ...
    disabled={disabled}
    on.pointerdown={@landing = Landing { event, was_disabled: disabled, was_on: is_on }}
    on.pointerup={lift(event)}
    on.touchend={if @skips_click { event.prevent_default() }}
    on.click={click(event)}
  >
    children()
  </button>
}

// This goes by where the button was, since starting the train can move it.
fn Landing.ends_on_button(self, lift: PointerEvent) -> Bool {
  (dx, dy) = (lift.client_x - @event.client_x, lift.client_y - @event.client_y)
  is_inside = 0.0 <= @event.x + dx <= @event.width and 0.0 <= @event.y + dy <= @event.height
  lift.id == @event.id and (is_inside or dx.hypot(dy) < wobble)
}
