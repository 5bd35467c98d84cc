// Taps that are made while another finger is on the screen.
import test_tabs { BrowserTab, css, role, wait }
import ./helpers { is_held, open_game }

with test_tabs

// The first finger taps, and the second works the switch.
const tapper = 1
const thumb = 2

fn start_on_phone() -> BrowserTab {
  tab = open_game("/")
  tab.resize(390, 664)
  tab.set_frame_rate(10)
  tab.tap(css("#switch"))
  wait(200ms)
  tab
}

fn land_both(tab: BrowserTab, button: Str, switch: Str = "#switch") {
  tab.finger_down(button, 15.0, 15.0, finger: tapper)
  wait(50ms)
  tab.finger_down(css(switch), 100.0, 30.0, finger: thumb)
}

fn lift_both(tab: BrowserTab, first: Int) {
  tab.finger_up(finger: first)
  expect is_held(tab) == (first == tapper and tab.count(role(:dialog)) == 0)
  tab.finger_up(finger: tapper + thumb - first)
  wait(200ms)
}

test "a tap on Pause counts though the other thumb presses the switch during it" {
  set_time_limit(120s)
  tab = start_on_phone()
  land_both(tab, "Pause", each("#switch", ".ground"))
  lift_both(tab, each(tapper, thumb))
  expect tab.is_visible("Press to go on")
}

test "so does a tap on a tile or on Trains" {
  set_time_limit(120s)
  (tab, first) = (start_on_phone(), each(tapper, thumb))
  land_both(tab, "Chalk car 1")
  lift_both(tab, first)
  expect tab.texts(css(".manifest [aria-pressed=true]")) == ["1"]
  expect tab.is_visible("Sending right")
  land_both(tab, "Trains")
  lift_both(tab, first)
  expect tab.is_visible("Pick a train")
}

test "Resume doesn't pause a train that the other thumb resumed, and nor does a slide off Pause" {
  set_time_limit(120s)
  (tab, first) = (start_on_phone(), each(tapper, thumb))
  tab.tap("Pause")
  land_both(tab, "Resume")
  lift_both(tab, first)
  expect tab.is_visible("Sending right")
  land_both(tab, "Pause")
  tab.finger_move("Pause", -100.0, -100.0, finger: tapper)
  lift_both(tab, first)
  expect tab.is_visible("Sending right")
}
