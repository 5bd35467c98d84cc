import browser
import icons { Icon }
import widgets/shortcuts { Command }
import widgets/tooltips
import ./button { Button }
import ./calendar
import ./controls
import ./departures { Departures }
import ./double_press
import ./fingers
import ./game
import ./help { Help }
import ./notices { NoticeList }
import ./outcome { Outcome }
import ./play { Play }
import ./saved

// A press or a release only counts once the train has caught up with it. No page test can check
// that, since a test's events always fall on a frame.
claim before game.put_on(_) { game.roll_until returned _ }
claim before game.take_off(_) { game.roll_until returned _ }

// These are the only ways to the switch, and each claims to pass on its event's own time.
claim never uses game.hold except [controls.press, controls.press_key]
claim never uses game.release except [controls.lift, controls.lift_key]

type OpenPanel = departures | help
type Shortcut = pause | start_over | redo_lap | hint

const commands: List<Command<Shortcut>> = [
  Command { id: Shortcut.pause, label: "Pause or resume", keys: "p" },
  Command { id: Shortcut.start_over, label: "Start over", keys: "r" },
  Command { id: Shortcut.redo_lap, label: "Redo lap", keys: "l" },
  Command { id: Shortcut.hint, label: "Show or hide the hint", keys: "h" },
]

var listener = shortcuts.Listener()
var open_panel: OpenPanel? = none

fn open(panel: OpenPanel) {
  game.step_away()
  calendar.check_date()
  @open_panel = panel
}

// When nothing has the focus, <main> is sent a copy of each key's event, which has lost its time.
// So the switch's keys are heard at the window, and those copies are passed over.
fn listen_for_switch_keys() {
  window.on_keydown(event => if not is_copy(event) { switch_key_down(event) }, capture: true)
  window.on_keyup(event => if not is_copy(event) { controls.lift_key(timed(event)) }, capture: true)
}

fn is_copy(event: KeyboardEvent) -> Bool {
  not event.is_trusted and event.target_element?.tag_name == "MAIN"
}

// During play, Space is the switch whichever button has the focus. Enter still presses that button.
fn switch_key_down(event: KeyboardEvent) {
  if event.key != " " or @open_panel is not none or game.current.is_over() { return }
  event.prevent_default()
  controls.press_key(timed(event))
}

// In Chromium, a page test fakes the page's clock but not its events', which can get ahead of it.
fn timed(event: KeyboardEvent) -> KeyEvent {
  time_stamp = min(event.time_stamp, window.performance.now())
  KeyEvent { key: event.key, repeat: event.repeat, time_stamp }
}

fn key_down(event: KeyEvent) {
  controls.ignore_repeat(event)
  shortcut = @listener.press(event, commands) else return
  if event.repeat { return }
  match shortcut {
    :pause => game.set_paused(game.is_rolling)
    :start_over => game.start_over()
    :redo_lap => game.redo_lap()
    :hint => game.show_hint(not game.shows_hint)
  }
}

view Page() {
  <main
    class.rolling={game.is_rolling}
    on.mount={
      listen_for_switch_keys()
      fingers.listen()
      double_press.listen()
    }
    on.keydown={key_down(event)}
    on.pointerdown={double_press.judge(event)}
    on.pointerup={controls.lift(event)}
    on.pointercancel={controls.lift(event)}
  >
    <header>
      <h1>"The Zipper Yard"</h1>
      <Button on.press={open(:departures)}>
        <Icon name={icons.train_front}/><span class="label">"Trains"</span>
      </Button>
      <Button on.press={open(:help)}>
        <Icon name={icons.book_open}/><span class="label">"How to play"</span>
      </Button>
      <Button
        aria-label="Sound"
        aria-pressed={saved.has_sound}
        is_on={saved.has_sound}
        on.press={saved.set_sound(value)}
      >
        <Icon name={if saved.has_sound { icons.volume_2 } else { icons.volume_x }}/>
      </Button>
    </header>
    if game.current.is_over() { <Outcome/> } else { <Play/> }
    if @open_panel == OpenPanel.departures { <Departures on.close={@open_panel = none}/> }
    if @open_panel == OpenPanel.help {
      <Help on.close={@open_panel = none}><shortcuts.Sheet commands={commands}/></Help>
    }
    <tooltips.Tooltips popup_class="tip"/>
    <NoticeList/>
  </main>
}
