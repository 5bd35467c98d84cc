// Presses on a button while something else happens, such as a second finger on the screen.
import test_tabs { BrowserTab, css, role, wait }
import ./helpers { advice, chalked, is_held, middle, open_game }

with test_tabs

// The first finger taps, and the second works the switch.
const tapper = 1
const thumb = 2

fn start_on_phone() -> BrowserTab {
  tab = open_game("/")
  tab.resize(390, 664)
  tab.set_frame_rate(10)
  tab.tap(css("#switch"))
  wait(200ms)
  tab
}

fn tap_beside_thumb(tab: BrowserTab, target: Str) {
  tab.finger_down(target, 15.0, 15.0, finger: tapper)
  tab.finger_up(finger: tapper)
}

fn land_both(tab: BrowserTab, button: Str, switch: Str = "#switch") {
  tab.finger_down(button, 15.0, 15.0, finger: tapper)
  wait(50ms)
  tab.finger_down(css(switch), 100.0, 30.0, finger: thumb)
}

fn lift_both(tab: BrowserTab, first: Int) {
  tab.finger_up(finger: first)
  expect is_held(tab) == (first == tapper and tab.count(role(:dialog)) == 0)
  tab.finger_up(finger: tapper + thumb - first)
  wait(200ms)
  expect not is_held(tab)
}

type Motion = waiting | rolling | paused

table Control | selector: Str                         | opens: Str {
  pause       | ".run-buttons button:first-child"     | ""
  start_over  | ".run-buttons button:last-child"      | ""
  tile        | "[aria-label='Chalk car 4']"          | ""
  hint        | ".hint"                               | ""
  trains      | "main > header button:nth-of-type(1)" | "Pick a train"
  help        | "main > header button:nth-of-type(2)" | "How to play"
  sound       | "[aria-label=Sound]"                  | ""
}

fn motion(tab: BrowserTab) -> Motion {
  match tab.texts(css("#switch strong"))[0] {
    "Press to start" => :waiting
    "Press to go on" => :paused
    else => :rolling
  }
}

fn is_on(tab: BrowserTab, control: Control) -> Bool {
  tab.attribute(css(control.selector), "aria-pressed") == "true"
}

// What a tap does to a train that the thumb has set rolling, by how it was when the finger landed.
table after_tap(control: Control, at_landing: Motion) -> Motion {
  :pause           | :rolling            => :paused
  :start_over      | :rolling or :paused => :waiting
  :trains or :help | _                   => :paused
  _                | _                   => :rolling
}

test "any button does once what it said, whichever finger lands or lifts first" {
  set_time_limit(180s)
  (before, first_down) = (each(Motion.all), each(tapper, thumb))
  tab = start_on_phone()
  for control in Control.all {
    for first_up in [tapper, thumb] {
      tab.press("r")
      if before != :waiting { tab.press("space") }
      wait(200ms)
      if before == :paused { tab.press("p") }
      was_on = is_on(tab, control)
      for finger in [first_down, tapper + thumb - first_down] {
        // The finger goes by position, since a step refuses a disabled button.
        target = if finger == tapper { control.selector } else { "#switch" }
        (x, y) = middle(tab.bounding_box(css(target)))
        tab.finger_down(css("main"), x, y, finger: finger)
        wait(200ms)
      }

      lift_both(tab, first_up)
      expect tab.count(role(:dialog)) == if control is :trains | :help { 1 } else { 0 }
      expect tab.texts(css(".panel h2")).join("") == control.opens
      tab.press("escape")
      expect motion(tab) == after_tap(control, if first_down == tapper { before } else { :rolling })
      expect is_on(tab, control) == (control is :tile | :hint | :sound and not was_on)
      if control == :tile { expect chalked(tab).all(car => car == 4) }
    }
  }
}

test "a touch presses any button once, as a click does, whether or not a finger holds the switch" {
  set_time_limit(180s)
  button = each("Chalk car 4", "Hint", "Pause", "Start over", "Trains", "How to play", "Sound")
  is_holding = each(false, true)
  screens = ["mouse", "finger"].map(pointer => {
    tab = open_game("/", browser: pointer)
    tab.finger_down(css("#switch"), 100.0, 30.0, finger: thumb)
    if not is_holding { tab.finger_up(finger: thumb) }
    wait(100ms)
    before = tab.screen()
    if pointer == "mouse" { tab.click(button) } else { tap_beside_thumb(tab, button) }
    after = tab.screen()
    expect after != before
    tab.close()
    after
  })

  expect screens[0] == screens[1]
}

test "a tap counts as well if the thumb lands on the yard during it" {
  set_time_limit(120s)
  tab = start_on_phone()
  land_both(tab, "Pause", ".yard")
  lift_both(tab, each(tapper, thumb))
  expect motion(tab) == :paused
}

test "a button whose job a key has done since the press began doesn't undo it" {
  set_time_limit(120s)
  is_by_finger = each(true, false)
  tab = start_on_phone()
  for (button, key) in [("Pause", "p"), ("Resume", "p"), ("Hint", "h"), ("Hint", "h")] {
    if is_by_finger {
      tab.finger_down(button, 15.0, 15.0)
    } else {
      tab.hover(button)
      tab.pointer_down()
    }

    tab.press(key)
    done = tab.texts(css(".play"))
    if is_by_finger { tab.finger_up() } else { tab.pointer_up() }
    expect tab.texts(css(".play")) == done
  }
}

test "a tap counts though its tile's car passes, or its button moves, before the finger lifts" {
  set_time_limit(120s)
  tab = start_on_phone()
  tab.resize(1280, 800)
  tab.finger_down("Chalk car 3", 15.0, 15.0, finger: tapper)
  if each(true, false) {
    tab.finger_down(css("#switch"), 100.0, 30.0, finger: thumb)
    tab.finger_up(finger: thumb)
  }

  wait(3300ms)
  expect tab.is_disabled("Chalk car 3")
  tab.finger_up(finger: tapper)
  expect chalked(tab) == [3]

  // "Pause" is shorter than "Resume", so Start over moves out from under this finger.
  tab.press("p")
  tab.finger_down("Start over", tab.bounding_box("Start over").width - 2.0, 15.0, finger: tapper)
  tab.finger_down(css("#switch"), 100.0, 30.0, finger: thumb)
  lift_both(tab, thumb)
  expect motion(tab) == :waiting
}

test "Redo lap goes back just one lap when the thumb comes first" {
  set_time_limit(120s)
  tab = open_game("/?train=2-1")
  tab.set_frame_rate(5)
  tab.finger_down(css("#switch"), 100.0, 30.0, finger: thumb)
  wait(13s)
  tap_beside_thumb(tab, "Redo lap")
  wait(1s)
  expect advice(tab).starts_with("Practice from lap 2.") and tab.is_visible("Press to start")
}

test "Redo lap goes back just one lap when the thumb comes second" {
  set_time_limit(120s)
  tab = open_game("/?train=2-1")
  tab.set_frame_rate(5)
  tab.press("space")
  wait(13s)
  land_both(tab, "Redo lap")
  lift_both(tab, each(tapper, thumb))
  expect advice(tab).starts_with("Practice from lap 2.") and motion(tab) == :waiting
}

test "a thumb that's left where the switch was keeps no tap from the verdict or a dialog" {
  set_time_limit(120s)
  tab = open_game("/?train=2-1")
  tab.set_frame_rate(5)
  tab.press("space")
  wait(3700ms)
  tab.finger_down(css("#switch"), 100.0, 30.0, finger: thumb)
  wait(7s)
  for button in [
    "Follow car 1",
    "Copy a link",
    "Next train",
    "How to play",
    "Close",
    "Trains",
    "Shuffle",
    "Trains",
    css(".departure", showing: "The Milk Run"),
  ] {
    before = tab.screen()
    tab.finger_down(button, 15.0, 15.0, finger: tapper)
    tab.finger_up(finger: tapper)
    expect tab.screen() != before
  }
}

test "when the thumb comes first, a tap on a disabled button does nothing, and nor does a slide" {
  set_time_limit(120s)
  tab = open_game("/")
  tab.set_frame_rate(5)
  tab.finger_down(css("#switch"), 100.0, 30.0, finger: thumb)
  wait(3500ms)
  before = tab.screen()
  tap_beside_thumb(tab, css(".tiles li:first-child"))
  tab.finger_down("Start over", 15.0, 15.0, finger: tapper)
  tab.finger_move("Start over", 15.0, -80.0, finger: tapper)
  tab.finger_up(finger: tapper)
  expect tab.screen() == before
}

test "when the thumb comes second, a slide off the button does nothing either" {
  set_time_limit(120s)
  tab = start_on_phone()
  land_both(tab, "Pause")
  tab.finger_move("Pause", -100.0, -100.0, finger: tapper)
  lift_both(tab, each(tapper, thumb))
  expect motion(tab) == :rolling
}

test "a finger that has slid off a button keeps no hold from the switch" {
  set_time_limit(120s)
  tab = start_on_phone()
  tab.finger_down("Pause", 15.0, 15.0, finger: tapper)
  tab.finger_move("Pause", 15.0, -150.0, finger: tapper)
  tab.finger_down(css("#switch"), 100.0, 30.0, finger: thumb)
  expect is_held(tab)
  lift_both(tab, tapper)
  expect motion(tab) == :rolling
}
