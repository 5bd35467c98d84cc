import test_tabs { BrowserTab, css, wait }
import ./helpers { between_laps, coach, is_held, open_game, play_lap, position, score, tags }

with test_tabs

// The first train is 3 1 4 2, and its cars reach the switch 3.28, 4.10, 4.92 and 5.74 seconds in.
fn start() -> BrowserTab {
  tab = open_game("/")
  tab.press("space")
  tab
}

fn is_on_left(tab: BrowserTab, car: Int) -> Bool { position(tab, car).1 > 340.0 }
fn is_on_right(tab: BrowserTab, car: Int) -> Bool { 280.0 < position(tab, car).1 < 328.0 }

test "the train waits short of the switch until the button is pressed" {
  tab = open_game("/")
  expect tab.texts(css(".wagon")) == ["3", "1", "4", "2"]
  waiting = position(tab, 3)
  wait(2s)
  expect position(tab, 3) == waiting and tab.is_visible("Press to start")
  tab.click(css("#switch"))
  wait(1s)
  expect position(tab, 3) != waiting and tab.is_visible("Sending right")
  expect coach(tab).ends_with("hold for cars 1 and 2.")
}

test "holding sends cars left, and releasing sends them right" {
  tab = start()
  play_lap(tab, [3, 1, 4, 2], [1, 2])
  wait(600ms)
  expect is_on_left(tab, 1) and is_on_left(tab, 2) and is_on_right(tab, 3) and is_on_right(tab, 4)
  expect coach(tab) == "All in order. Zipping up!"
}

test "a press just before a car arrives sends it left, and one just after is too late" {
  is_early = each(true, false)
  tab = open_game("/")
  tab.set_frame_rate(5)
  tab.press("space")

  // Car 3 arrives at 3.28 seconds. A wait ends with a frame, so the press falls on one.
  wait(if is_early { 3275ms } else { 3285ms })
  tab.key_down("space")
  wait(1500ms)
  expect if is_early { is_on_left(tab, 3) } else { is_on_right(tab, 3) }
}

test "the train comes round in its new order, and faster" {
  set_time_limit(120s)
  tab = start()
  expect score(tab)[..3] == ["1", "1", "1.0×"]
  play_lap(tab, [3, 1, 4, 2], [4, 2])
  expect coach(tab) == "Par has slipped away. This order needs 2 more laps."
  wait(between_laps + 400ms)
  expect tab.texts(css(".wagon")) == ["4", "2", "3", "1"]
  expect score(tab)[..3] == ["2", "1", "1.2×"]
}

test "the switch stays left until the last hand lets go" {
  tab = start()
  tab.key_down("space")
  tab.hover(css("#switch"))
  tab.pointer_down()
  tab.key_up("space")
  expect is_held(tab)
  tab.pointer_up()
  expect not is_held(tab)
}

test "a pointer that slides off the button still lets go" {
  tab = open_game("/")
  tab.point_at(css("#switch"), 100.0, 30.0)
  tab.pointer_down()
  tab.point_at(css("h1"), 5.0, 5.0)
  expect is_held(tab)
  tab.pointer_up()
  expect not is_held(tab)
}

test "a finger on the yard or the button holds the switch, until it lifts or is interrupted" {
  tab = open_game("/")
  for (selector, y) in [(".ground", 150.0), ("#switch", 30.0)] {
    for is_interrupted in [true, false] {
      tab.finger_down(css(selector), 300.0, y)
      expect is_held(tab)
      if is_interrupted { tab.cancel_touch() } else { tab.finger_up() }
      expect not is_held(tab)
    }
  }
}

test "the mouse's other button doesn't work the switch" {
  tab = open_game("/")
  tab.right_click(css("#switch"))
  expect tab.is_visible("Press to start")
}

test "Enter holds the switch while its button has the focus" {
  tab = open_game("/")
  tab.focus(css("#switch"))
  tab.key_down("enter")
  expect is_held(tab)
  tab.key_up("enter")
  expect not is_held(tab)
}

test "a pause stops the train, and there's a moment to get ready afterward" {
  tab = start()
  wait(2s)
  tab.click("Pause")
  stopped = position(tab, 3)
  wait(10s)
  expect coach(tab) == "Paused. Take your time to plan."
  tab.press("space")
  wait(690ms)
  expect position(tab, 3) == stopped
  wait(60ms)
  expect position(tab, 3) != stopped
  wait(150ms)
  expect 0.0 < stopped.0 - position(tab, 3).0 < 15.0
}

test "a key that's held through a pause doesn't end it, and is still held afterward" {
  tab = start()
  tab.key_down("space")
  wait(1s)
  tab.press("p")
  tab.key_repeat("space")
  expect tab.is_visible("Press to go on")
  tab.press("p")
  expect tab.is_visible("Sending left")
}

test "holding P down pauses just once" {
  tab = start()
  wait(1s)
  tab.key_down("p")
  tab.key_repeat("p")
  expect tab.is_visible("Press to go on")
}

test "leaving the tab pauses the game and lets go of the switch, every time" {
  tab = start()
  for _ in 0..2 {
    tab.key_down("space")
    wait(1s)
    expect tab.is_visible("Sending left")
    tab.hide()
    wait(1m)
    tab.show()
    expect tab.is_visible("Press to go on") and not is_held(tab)
    tab.key_up("space")
  }
}

test "starting over puts the first order back, and waits" {
  set_time_limit(120s)
  tab = open_game("/")
  waiting = position(tab, 3)
  tab.press("space")
  play_lap(tab, [3, 1, 4, 2], [4])
  wait(7s)
  tab.press("r")
  wait(1s)
  expect tab.texts(css(".wagon")) == ["3", "1", "4", "2"]
  expect position(tab, 3) == waiting and score(tab)[0] == "1"
}

test "the help pauses the game, and its example takes two laps" {
  tab = start()
  wait(1s)
  tab.click("How to play")
  tab.click("The trick to making par")
  expect tab.texts(css(".caption")) == ["Lap 1", "Lap 2"]
  tab.click("Close")
  expect tab.is_visible("Press to go on")
}

test "the longest train and the switch fit on the screen together" {
  set_time_limit(120s)
  (width, height) = each((360, 640), (390, 800), (844, 390), (820, 1180), (1280, 620), (700, 700))
  tab = open_game("/?train=8-5-10-12-4-2-9-7-6-3-11-1")
  tab.resize(width, height)
  button = tab.bounding_box(css("#switch"))
  expect button.y + button.height <= F64(height)
  expect not tab.overflows_horizontally(css("html"))

  // On a tall screen the train runs upward, so its left is the screen's left.
  (left, right) = (tab.bounding_box(css(".arrow.left")), tab.bounding_box(css(".arrow.right")))
  expect if height >= width {
    left.x + left.width < right.x
  } else {
    left.y > right.y + right.height
  }
}

test "the whole game is in view in a window of any shape, from 320 by 540 up" {
  set_time_limit(180s)
  sides = [320, 375, 480, 540, 577, 640, 700, 768, 900, 1280]
  tab = open_game("/?train=8-5-10-12-4-2-9-7-6-3-11-1")
  tab.click("Hint")
  for width in sides {
    for height in sides.filter(side => max(width, side) >= 540) {
      tab.resize(width, height)
      expect tab.bounding_box(css("main")).height <= F64(height)
      expect not tab.overflows_horizontally(css("html"))
      expect tab.bounding_boxes(css(".redo, .hint, .run-buttons button"))
        .all(box => box.width >= 32.0)
    }
  }
}

test "the page stands up to random use" {
  set_time_limit(180s)
  tab = open_game("/")
  tab.set_frame_rate(5)
  tab.run_random_steps(60)
}

test "the arrow, the sign and the lit route all show the branch that's selected" {
  tab = start()
  expect tab.count(css(".lit.right")) == 2 and tab.count(css(".lit.left")) == 0
  expect (tab.attribute(css(".route"), "d") else "").ends_with(" 288.0")
  tab.key_down("space")
  expect tab.count(css(".lit.right")) == 0 and tab.count(css(".lit.left")) == 2
  expect (tab.attribute(css(".route"), "d") else "").ends_with(" 380.0")
}

test "a wasted lap loses par" {
  set_time_limit(120s)
  tab = start()
  play_lap(tab, [3, 1, 4, 2], [])
  expect coach(tab) == "Par has slipped away. This order needs 1 more lap."
}

test "no shortcut works behind a dialog" {
  tab = start()
  play_lap(tab, [3], [])
  tab.click("How to play")
  for key in ["p", "h", "l", "r", "escape"] { tab.press(key) }

  expect tab.count(css(".help")) == 0 and tab.is_visible("Press to go on")
  expect tags(tab) == ["right"]
  expect tab.attribute("Hint", "aria-pressed") == "false"
}

test "turning the window turns the yard, and neither pauses the train nor lets go of the switch" {
  set_time_limit(120s)
  tab = open_game("/")
  tab.resize(390, 664)
  tab.key_down("space")
  wait(1s)
  expect tab.attribute(css(".yard > g"), "transform") == "rotate(90)"
  tab.resize(664, 390)
  wait(2500ms)
  expect tab.attribute(css(".yard > g"), "transform") == "rotate(0)"
  expect tab.is_visible("Sending left") and tags(tab) == ["left"]
}
