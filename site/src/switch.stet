// Every way of working the switch, from the browser's event to `game.hold` or `game.release`.
//
// - The mouse, or a finger, presses a SwitchArea. One has the yard in it, and one the big button.
// - Space is heard at the window, and Enter at the big button while that has the focus.
// - A release counts wherever it's made. So keys lift at the window, and Page in app.stet passes
//   each pointer that lifts to `lift`.
import browser
import ./dialogs
import ./double_press
import ./game { Hand }

// Holds the switch while its one child is pressed.
pub view SwitchArea(children: view()) {
  <div
    class="switch-area"
    on.pointerdown={
      capture_pointer(event)
      put_finger_down(event)
    }
    on.mousedown={press(event)}
    on.mouseup={if event.button == 0 { lift(event) }}
    on.contextmenu.prevent={}
  >
    children()
  </div>
}

// This lets the area hear the release even if the pointer has slid off it. An `on.pointermove`
// would have Stet capture it for the area itself, and the big button could then lose the focus.
fn capture_pointer(event: PointerEvent) {
  pressed = browser.event_of(event.handle)?.target_element?.closest(".switch-area > *") else return

  // The browser refuses a pointer that a script made up, which can't slide anyway.
  pressed.set_pointer_capture(event.id) catch _ { return }
}

// A mouse's pointer events miss a button that moves while another is down, so a mouse is heard by
// its own events. Preventing the default here stops a finger from sending those too.
fn put_finger_down(event: PointerEvent) {
  if hand_of(event) == :mouse { return }
  event.prevent_default()
  if not double_press.stops_finger_on_switch(event) { press(event) }
}

fn press(event: PointerEvent) {
  claim if event.button == 0 { game.hold(_, event.time_stamp) called }

  if event.button == 0 { game.hold(hand_of(event), event.time_stamp) }
}

pub fn lift(event: PointerEvent) {
  claim game.release(_, event.time_stamp) called

  game.release(hand_of(event), event.time_stamp)
}

fn hand_of(event: PointerEvent) -> Hand {
  if event.touch or event.pen { :finger(event.id) } else { :mouse }
}

// When nothing has the focus, <main> is sent a copy of each key's event, which has lost its time.
// So the switch's keys are heard at the window, and those copies are passed over.
pub fn listen_for_keys() {
  window.on_keydown(event => if not is_copy(event) { key_down(event) }, capture: true)
  window.on_keyup(event => if not is_copy(event) { lift_key(timed(event)) }, capture: true)
}

fn is_copy(event: KeyboardEvent) -> Bool {
  not event.is_trusted and event.target_element?.tag_name == "MAIN"
}

// During play, Space is the switch whichever button has the focus. Enter still presses that button.
fn key_down(event: KeyboardEvent) {
  if event.key != " " or dialogs.shown is not none or game.current.is_over() { return }
  event.prevent_default()
  press_key(timed(event))
}

// In Chromium, a page test fakes the page's clock but not its events', which can get ahead of it.
fn timed(event: KeyboardEvent) -> KeyEvent {
  time_stamp = min(event.time_stamp, window.performance.now())
  KeyEvent { key: event.key, repeat: event.repeat, time_stamp }
}

fn press_key(event: KeyEvent) {
  claim if not event.repeat { game.hold(_, event.time_stamp) called }

  if not event.repeat { game.hold(:keyboard(event.key), event.time_stamp) }
}

fn lift_key(event: KeyEvent) {
  claim game.release(_, event.time_stamp) called

  game.release(:keyboard(event.key), event.time_stamp)
}

// A key that went down for the switch goes on repeating when the focus moves or the run ends. The
// browser would press a button for that, or scroll the page.
pub fn ignore_repeat(event: KeyEvent) {
  if event.repeat and event.key is " " | "Enter" { event.prevent_default() }
}

pub view BigButton() {
  <SwitchArea>
    <button
      id="switch"
      class="plain big-button"
      class.rolling={game.is_rolling}
      aria-pressed={game.selected == :left}
      on.keydown.enter.prevent={press_key(event)}
    >
      <strong>
        if game.is_rolling {
          "Sending {game.selected.name}"
        } else if game.has_started {
          "Press to go on"
        } else {
          "Press to start"
        }
      </strong>
      <span>"Hold for left, release for right"<span class="key">"Space"</span></span>
    </button>
  </SwitchArea>
}
