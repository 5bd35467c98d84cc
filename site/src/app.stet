import icons { Icon }
import widgets/shortcuts { Command }
import widgets/tooltips
import ./button { Button }
import ./departures { Departures }
import ./dialogs
import ./double_press
import ./fingers
import ./game
import ./help { Help }
import ./notices { NoticeList }
import ./outcome { Outcome }
import ./play { Play }
import ./saved
import ./switch

// A press or a release only counts once the train has caught up with it. No page test can check
// that, since a test's events always fall on a frame.
claim before game.put_on(_) { game.roll_until returned _ }
claim before game.take_off(_) { game.roll_until returned _ }

// These are the only ways to the switch, and each claims to pass on its event's own time.
claim never uses game.hold except [switch.press, switch.press_key]
claim never uses game.release except [switch.lift, switch.lift_key]

type Shortcut = pause | start_over | redo_lap | hint

const commands: List<Command<Shortcut>> = [
  Command { id: Shortcut.pause, label: "Pause or resume", keys: "p" },
  Command { id: Shortcut.start_over, label: "Start over", keys: "r" },
  Command { id: Shortcut.redo_lap, label: "Redo lap", keys: "l" },
  Command { id: Shortcut.hint, label: "Show or hide the hint", keys: "h" },
]

var listener = shortcuts.Listener()

fn key_down(event: KeyEvent) {
  switch.ignore_repeat(event)
  shortcut = @listener.press(event, commands) else return
  if event.repeat { return }
  match shortcut {
    :pause => game.set_paused(game.is_rolling)
    :start_over => game.start_over()
    :redo_lap => game.redo_lap()
    :hint => game.show_hint(not game.shows_hint)
  }
}

view Page() {
  <main
    class.rolling={game.is_rolling}
    on.mount={
      switch.listen_for_keys()
      fingers.listen()
      double_press.listen()
    }
    on.keydown={key_down(event)}
    on.pointerdown={double_press.judge(event)}
    on.pointerup={switch.lift(event)}
    on.pointercancel={switch.lift(event)}
  >
    <header>
      <h1>"The Zipper Yard"</h1>
      <Button on.press={dialogs.open(:departures)}>
        <Icon name={icons.train_front}/><span class="label">"Trains"</span>
      </Button>
      <Button on.press={dialogs.open(:help)}>
        <Icon name={icons.book_open}/><span class="label">"How to play"</span>
      </Button>
      <Button
        aria-label="Sound"
        aria-pressed={saved.has_sound}
        is_on={saved.has_sound}
        on.press={saved.set_sound(value)}
      >
        <Icon name={if saved.has_sound { icons.volume_2 } else { icons.volume_x }}/>
      </Button>
    </header>
    if game.current.is_over() { <Outcome/> } else { <Play/> }
    if dialogs.shown == dialogs.Kind.departures { <Departures on.close={dialogs.close()}/> }
    if dialogs.shown == dialogs.Kind.help {
      <Help on.close={dialogs.close()}><shortcuts.Sheet commands={commands}/></Help>
    }
    <tooltips.Tooltips popup_class="tip"/>
    <NoticeList/>
  </main>
}
