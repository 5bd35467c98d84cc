import test_tabs { BrowserTab, css, wait }
import ./helpers { open_game }

with test_tabs

fn touch(tab: BrowserTab, target: Str) {
  tab.finger_down(target, 15.0, 15.0, finger: 2)
  tab.finger_up(finger: 2)
}

test "one thumb can pause while the other holds the switch" {
  set_time_limit(120s)
  tab = open_game("/")
  tab.finger_down(css("#switch"), 100.0, 30.0)
  wait(1s)
  touch(tab, "Pause")
  expect tab.is_visible("Press to go on")
}
