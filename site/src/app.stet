import widgets/shortcuts { Command }
import ./controls
import ./game
import ./outcome { Outcome }
import ./play { Play }

type Shortcut = pause | start_over | hint

const commands: List<Command<Shortcut>> = [
  Command { id: Shortcut.pause, label: "Pause or resume", keys: "p" },
  Command { id: Shortcut.start_over, label: "Start over", keys: "r" },
  Command { id: Shortcut.hint, label: "Show or hide the hint", keys: "h" },
]

var listener = shortcuts.Listener()

// During play, Space is the switch whichever button has the focus. Enter still presses that button.
fn is_switch_key(event: KeyEvent) -> Bool { event.key == " " and not game.current.is_over() }

fn key_down(event: KeyEvent) {
  if is_switch_key(event) { return controls.press_key(event) }
  shortcut = @listener.press(event, commands) else return
  if event.repeat { return }
  match shortcut {
    :pause => game.toggle_pause()
    :start_over => game.start_over()
    :hint => game.show_hint(not game.shows_hint)
  }
}

view Page() {
  <main
    on.keydown={key_down(event)}
    on.keyup={game.release(:keyboard(event.key), event.time_stamp)}
  >
    <header>
      <h1>"The Zipper Yard"</h1>
    </header>
    if game.current.is_over() { <Outcome/> } else { <Play/> }
  </main>
}
