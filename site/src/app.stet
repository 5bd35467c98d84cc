import icons { Icon }
import widgets/shortcuts { Command }
import widgets/toasts
import widgets/tooltips
import ./button { Button }
import ./controls
import ./departures { Departures }
import ./dispatcher
import ./game
import ./help { Help }
import ./outcome { Outcome }
import ./play { Play }
import ./saved

// A press or a release only counts once the train has caught up with it. No page test can check
// that, since a test's events always fall on a frame.
claim before game.put_on(_) { game.roll_until returned _ }
claim before game.take_off(_) { game.roll_until returned _ }

// These are the only ways to the switch, and each claims to pass on its event's own time.
claim never uses game.hold except [controls.press, controls.press_key]
claim never uses game.release except [controls.lift, controls.lift_key]

type OpenPanel = departures | help
type Shortcut = pause | start_over | hint

const commands: List<Command<Shortcut>> = [
  Command { id: Shortcut.pause, label: "Pause or resume", keys: "p" },
  Command { id: Shortcut.start_over, label: "Start over", keys: "r" },
  Command { id: Shortcut.hint, label: "Show or hide the hint", keys: "h" },
]

var listener = shortcuts.Listener()
var open_panel: OpenPanel? = none

fn open(panel: OpenPanel) {
  game.step_away()
  dispatcher.check_date()
  @open_panel = panel
}

// During play, Space is the switch whichever button has the focus. Enter still presses that button.
fn is_switch_key(event: KeyEvent) -> Bool { event.key == " " and not game.current.is_over() }

fn key_down(event: KeyEvent) {
  controls.ignore_repeat(event)
  if is_switch_key(event) { return controls.press_key(event) }
  shortcut = @listener.press(event, commands) else return
  if event.repeat { return }
  match shortcut {
    :pause => game.toggle_pause()
    :start_over => game.start_over()
    :hint => game.show_hint(not game.shows_hint)
  }
}

view Page() {
  <main
    on.keydown={key_down(event)}
    on.keyup={controls.lift_key(event)}
    on.pointerup={controls.lift(event)}
    on.pointercancel={controls.lift(event)}
  >
    <header>
      <h1>"The Zipper Yard"</h1>
      <Button on.press={open(:departures)}>
        <Icon name={icons.train_front}/><span class="label">"Trains"</span>
      </Button>
      <Button on.press={open(:help)}>
        <Icon name={icons.book_open}/><span class="label">"How to play"</span>
      </Button>
      <Button aria-label="Sound" aria-pressed={saved.has_sound} on.press={saved.toggle_sound()}>
        <Icon name={if saved.has_sound { icons.volume_2 } else { icons.volume_x }}/>
      </Button>
    </header>
    if game.current.is_over() { <Outcome/> } else { <Play/> }
    if @open_panel == OpenPanel.departures { <Departures on.close={@open_panel = none}/> }
    if @open_panel == OpenPanel.help {
      <Help on.close={@open_panel = none}><shortcuts.Sheet commands={commands}/></Help>
    }
    <tooltips.Tooltips/>
    <toasts.ToastList/>
  </main>
}
