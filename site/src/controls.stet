// The switch's button, and the others beside it.
import icons { Icon }
import ./button { Button }
import ./double_press
import ./game { Hand }

fn hand_of(event: PointerEvent) -> Hand {
  if event.touch or event.pen { :finger(event.id) } else { :mouse }
}

pub fn press(event: PointerEvent) {
  claim if event.button == 0 { game.hold(_, event.time_stamp) called }

  if event.button == 0 { game.hold(hand_of(event), event.time_stamp) }
}

// A mouse's pointer events miss a button that moves while another is down, so a mouse is heard by
// its own events. Preventing the default here stops a finger from sending those too.
pub fn put_finger_down(event: PointerEvent) {
  if hand_of(event) == :mouse { return }
  event.prevent_default()
  if not double_press.stops_finger_on_switch(event) { press(event) }
}

pub fn lift(event: PointerEvent) {
  claim game.release(_, event.time_stamp) called

  game.release(hand_of(event), event.time_stamp)
}

pub fn press_key(event: KeyEvent) {
  claim if not event.repeat { game.hold(_, event.time_stamp) called }

  if not event.repeat { game.hold(:keyboard(event.key), event.time_stamp) }
}

pub fn lift_key(event: KeyEvent) {
  claim game.release(_, event.time_stamp) called

  game.release(:keyboard(event.key), event.time_stamp)
}

// A key that went down for the switch goes on repeating when the focus moves or the run ends. The
// browser would press a button for that, or scroll the page.
pub fn ignore_repeat(event: KeyEvent) {
  if event.repeat and event.key is " " | "Enter" { event.prevent_default() }
}

pub view SwitchButton() {
  // With a handler for moves, the button hears the release even if the pointer has slid off it.
  <button
    id="switch"
    class="plain switch-button"
    class.rolling={game.is_rolling}
    aria-pressed={game.selected == :left}
    on.pointerdown={put_finger_down(event)}
    on.pointermove={}
    on.mousedown={press(event)}
    on.mouseup={if event.button == 0 { lift(event) }}
    on.contextmenu.prevent={}
    on.keydown.enter.prevent={press_key(event)}
  >
    <strong>
      if game.is_rolling {
        "Sending {game.selected.name}"
      } else if game.has_started {
        "Press to go on"
      } else {
        "Press to start"
      }
    </strong>
    <span>"Hold for left, release for right"<span class="key">"Space"</span></span>
  </button>
}

pub view RedoButton() {
  <Button class="redo" disabled={game.current.lap_to_redo() is none} on.press={game.redo_lap()}>
    <Icon name={icons.undo_2}/><span class="label">"Redo lap"</span>
  </Button>
}

pub view RunButtons() {
  live is_paused = game.has_started and not game.is_rolling
  live is_fresh = not game.has_started and game.current.is_unaided()

  <div class="run-buttons">
    <Button disabled={not game.has_started} is_on={@is_paused} on.press={game.set_paused(value)}>
      <Icon name={if @is_paused { icons.play } else { icons.pause }}/>
      <span class="label">
        if @is_paused { "Resume" } else { "Pause" }
      </span>
    </Button>
    <Button disabled={@is_fresh} on.press={game.start_over()}>
      <Icon name={icons.rotate_ccw}/><span class="label">"Start over"</span>
    </Button>
  </div>
}
