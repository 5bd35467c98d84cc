// Working the switch by key, mouse and finger.
import test_tabs { BrowserTab, css, role, wait }
import ./helpers {
  advice, is_held, open_game, play_lap, position, start_first_train, use_real_browser,
}

with test_tabs

fn is_on_left(tab: BrowserTab, car: Int) -> Bool { position(tab, car).1 > 340.0 }
fn is_on_right(tab: BrowserTab, car: Int) -> Bool { 280.0 < position(tab, car).1 < 328.0 }

test "the train waits short of the switch until the button is pressed" {
  tab = open_game("/")
  expect tab.texts(css(".wagon")) == ["3", "1", "4", "2"]
  waiting = position(tab, 3)
  wait(2s)
  expect position(tab, 3) == waiting and tab.is_visible("Press to start")
  tab.click(css("#switch"))
  wait(1s)
  expect position(tab, 3) != waiting and tab.is_visible("Sending right")
  expect advice(tab).ends_with("hold for cars 1 and 2.")
}

test "holding sends cars left, and releasing sends them right" {
  tab = start_first_train()
  play_lap(tab, [3, 1, 4, 2], [1, 2])
  wait(600ms)
  expect is_on_left(tab, 1) and is_on_left(tab, 2) and is_on_right(tab, 3) and is_on_right(tab, 4)
  expect advice(tab) == "All in order. Zipping up!"
}

test "a press just before a car arrives sends it left, and one just after is too late" {
  is_early = each(true, false)
  tab = open_game("/")
  tab.set_frame_rate(5)
  tab.press("space")

  // Car 3 arrives at 3.28 seconds. A wait ends with a frame, so the press falls on one.
  wait(if is_early { 3275ms } else { 3285ms })
  tab.key_down("space")
  wait(1500ms)
  expect if is_early { is_on_left(tab, 3) } else { is_on_right(tab, 3) }
}

test "the switch stays left until the last hand lets go" {
  tab = start_first_train()
  tab.key_down("space")
  tab.hover(css("#switch"))
  tab.pointer_down()
  tab.key_up("space")
  expect is_held(tab)
  tab.pointer_up()
  expect not is_held(tab)
}

test "a pointer that slides off the button still lets go" {
  tab = open_game("/")
  tab.point_at(css("#switch"), 100.0, 30.0)
  tab.pointer_down()
  tab.point_at(css("h1"), 5.0, 5.0)
  expect is_held(tab)
  tab.pointer_up()
  expect not is_held(tab)
}

test "a finger on the yard or the button holds the switch, until it lifts or is interrupted" {
  tab = open_game("/")
  for (selector, y) in [(".yard", 150.0), ("#switch", 30.0)] {
    for is_interrupted in [true, false] {
      tab.finger_down(css(selector), 300.0, y)
      expect is_held(tab)
      if is_interrupted { tab.cancel_touch() } else { tab.finger_up() }
      expect not is_held(tab)
    }
  }
}

test "the mouse's other button doesn't work the switch" {
  tab = open_game("/")
  tab.right_click(css("#switch"))
  expect tab.is_visible("Press to start")
}

test "Enter holds the switch while its button has the focus" {
  tab = open_game("/")
  tab.focus(css("#switch"))
  tab.key_down("enter")
  expect is_held(tab)
  tab.key_up("enter")
  expect not is_held(tab)
}

test "a Space that's held to the end doesn't scroll the verdict away" {
  set_time_limit(120s)
  tab = open_game("/?train=2-1")
  tab.resize(800, 400)
  tab.set_frame_rate(5)
  tab.press("space")
  wait(3700ms)
  tab.key_down("space")
  wait(7s)
  before = tab.bounding_box(role(:heading, "Right on par!"))
  for _ in 0..5 {
    tab.key_repeat("space")
    wait(300ms)
  }

  expect tab.bounding_box(role(:heading, "Right on par!")) == before
}

test "a key that went down for the switch presses nothing else, wherever the focus goes" {
  set_time_limit(180s)
  (key, button) = (each("space", "enter"), each("Chalk car 4", "Pause", "Trains", "How to play"))
  tab = open_game("/")
  use_real_browser(tab)
  tab.focus(css("#switch"))
  tab.key_down(key)
  wait(100ms)
  tab.click(button)
  before = tab.screen()
  tab.key_repeat(key)
  expect tab.screen() == before
  dialogs = tab.count(role(:dialog))
  tab.key_up(key)
  expect tab.count(role(:dialog)) == dialogs and not is_held(tab)
}

test "a long press of Space or Enter still presses a button that it began on" {
  set_time_limit(120s)
  key = each("space", "enter")
  tab = open_game("/")
  tab.click("Trains")
  use_real_browser(tab)
  tab.key_down(key)
  tab.key_repeat(key)
  tab.key_up(key)
  expect tab.count(role(:dialog)) == 0 and tab.is_visible("Press to start")
}
