// The switch's button, and the others beside it.
import icons { Icon }
import ./game

pub fn press(event: PointerEvent) {
  if event.button == 0 { game.hold(:pointer(event.id), event.time_stamp) }
}

pub fn lift(event: PointerEvent) { game.release(:pointer(event.id), event.time_stamp) }

pub fn press_key(event: KeyEvent) {
  event.prevent_default()
  if not event.repeat { game.hold(:keyboard(event.key), event.time_stamp) }
}

pub view SwitchButton() {
  // With a handler for moves, the button hears the release even if the pointer has slid off it.
  <button
    id="switch"
    class="plain switch-button"
    class.rolling={game.is_rolling}
    aria-pressed={game.selected == :left}
    on.pointerdown={press(event)}
    on.pointermove={}
    on.pointerup={lift(event)}
    on.pointercancel={lift(event)}
    on.contextmenu.prevent={}
    on.keydown.enter={press_key(event)}
  >
    <strong>
      if game.is_rolling {
        "Sending {game.selected.name}"
      } else if game.has_started {
        "Press to go on"
      } else {
        "Press to start"
      }
    </strong>
    <span>"Hold for left, release for right"<span class="key">"Space"</span></span>
  </button>
}

pub view RunButtons() {
  live is_paused = game.has_started and not game.is_rolling

  <div class="run-buttons">
    <button disabled={not game.has_started} on.click={game.toggle_pause()}>
      <Icon name={if @is_paused { icons.play } else { icons.pause }}/>
      <span class="label">
        if @is_paused { "Resume" } else { "Pause" }
      </span>
    </button>
    <button disabled={not game.has_started} on.click={game.start_over()}>
      <Icon name={icons.rotate_ccw}/><span class="label">"Start over"</span>
    </button>
  </div>
}
