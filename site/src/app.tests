import test_tabs { css, wait }
import ./helpers {
  advice, between_laps, is_held, open_game, play_lap, position, score, start_first_train, tags,
}

with test_tabs

test "the train comes round in its new order, and faster" {
  set_time_limit(120s)
  tab = start_first_train()
  expect score(tab)[..3] == ["1", "1", "1.0×"]
  play_lap(tab, [3, 1, 4, 2], [4, 2])
  expect advice(tab) == "Par has slipped away. This order needs 2 more laps."
  wait(between_laps + 400ms)
  expect tab.texts(css(".wagon")) == ["4", "2", "3", "1"]
  expect score(tab)[..3] == ["2", "1", "1.2×"]
}

test "a pause stops the train, and there's a moment to get ready afterward" {
  tab = start_first_train()
  wait(2s)
  tab.click("Pause")
  stopped = position(tab, 3)
  wait(10s)
  expect advice(tab) == "Paused. Take your time to plan."
  tab.press("space")
  wait(690ms)
  expect position(tab, 3) == stopped
  wait(60ms)
  expect position(tab, 3) != stopped
  wait(150ms)
  expect 0.0 < stopped.0 - position(tab, 3).0 < 15.0
}

test "a key that's held through a pause doesn't end it, and is still held afterward" {
  tab = start_first_train()
  tab.key_down("space")
  wait(1s)
  tab.press("p")
  tab.key_repeat("space")
  expect tab.is_visible("Press to go on")
  tab.press("p")
  expect tab.is_visible("Sending left")
}

test "holding P down pauses just once" {
  tab = start_first_train()
  wait(1s)
  tab.key_down("p")
  tab.key_repeat("p")
  expect tab.is_visible("Press to go on")
}

test "leaving the tab pauses the game and lets go of the switch, every time" {
  tab = start_first_train()
  for _ in 0..2 {
    tab.key_down("space")
    wait(1s)
    expect tab.is_visible("Sending left")
    tab.hide()
    wait(1m)
    tab.show()
    expect tab.is_visible("Press to go on") and not is_held(tab)
    tab.key_up("space")
  }
}

test "starting over puts the first order back, and waits" {
  set_time_limit(120s)
  tab = open_game("/")
  waiting = position(tab, 3)
  tab.press("space")
  play_lap(tab, [3, 1, 4, 2], [4])
  wait(7s)
  tab.press("r")
  wait(1s)
  expect tab.texts(css(".wagon")) == ["3", "1", "4", "2"]
  expect position(tab, 3) == waiting and score(tab)[0] == "1"
}

test "the help pauses the game, and its example takes two laps" {
  tab = start_first_train()
  wait(1s)
  tab.click("How to play")
  tab.click("The trick to making par")
  expect tab.texts(css(".caption")) == ["Lap 1", "Lap 2"]
  tab.click("Close")
  expect tab.is_visible("Press to go on")
}

test "the longest train and the switch fit on the screen together" {
  set_time_limit(120s)
  (width, height) = each((360, 640), (390, 800), (844, 390), (820, 1180), (1280, 620), (700, 700))
  tab = open_game("/?train=8-5-10-12-4-2-9-7-6-3-11-1")
  tab.resize(width, height)
  button = tab.bounding_box(css("#switch"))
  expect button.y + button.height <= F64(height)
  expect not tab.overflows_horizontally(css("html"))

  // On a tall screen the train runs upward, so its left is the screen's left.
  (left, right) = (tab.bounding_box(css(".arrow.left")), tab.bounding_box(css(".arrow.right")))
  expect if height >= width {
    left.x + left.width < right.x
  } else {
    left.y > right.y + right.height
  }
}

test "the whole game is in view in a window of any shape, from 320 by 540 up" {
  set_time_limit(180s)
  sides = [320, 375, 480, 540, 577, 640, 700, 768, 900, 1280]
  tab = open_game("/?train=8-5-10-12-4-2-9-7-6-3-11-1")
  tab.click("Hint")
  for width in sides {
    for height in sides.filter(side => max(width, side) >= 540) {
      tab.resize(width, height)
      expect tab.bounding_box(css("main")).height <= F64(height)
      expect not tab.overflows_horizontally(css("html"))
      expect tab.bounding_boxes(css(".redo, .hint, .run-buttons button"))
        .all(box => box.width >= 32.0)
    }
  }
}

test "the page stands up to random use" {
  set_time_limit(180s)
  tab = open_game("/")
  tab.set_frame_rate(5)
  tab.run_random_steps(60)
}

test "the arrow, the sign and the lit route all show the branch that's selected" {
  tab = start_first_train()
  expect tab.count(css(".lit.right")) == 2 and tab.count(css(".lit.left")) == 0
  expect (tab.attribute(css(".route"), "d") else "").ends_with(" 288.0")
  tab.key_down("space")
  expect tab.count(css(".lit.right")) == 0 and tab.count(css(".lit.left")) == 2
  expect (tab.attribute(css(".route"), "d") else "").ends_with(" 380.0")
}

test "a wasted lap loses par" {
  set_time_limit(120s)
  tab = start_first_train()
  play_lap(tab, [3, 1, 4, 2], [])
  expect advice(tab) == "Par has slipped away. This order needs 1 more lap."
}

test "no shortcut works behind a dialog" {
  tab = start_first_train()
  play_lap(tab, [3], [])
  tab.click("How to play")
  for key in ["p", "h", "l", "r", "escape"] { tab.press(key) }

  expect tab.count(css(".help")) == 0 and tab.is_visible("Press to go on")
  expect tags(tab) == ["right"]
  expect tab.attribute("Hint", "aria-pressed") == "false"
}

test "turning the window turns the yard, and neither pauses the train nor lets go of the switch" {
  set_time_limit(120s)
  tab = open_game("/")
  tab.resize(390, 664)
  tab.key_down("space")
  wait(1s)
  expect tab.attribute(css(".yard-drawing > g"), "transform") == "rotate(90)"
  tab.resize(664, 390)
  wait(2500ms)
  expect tab.attribute(css(".yard-drawing > g"), "transform") == "rotate(0)"
  expect tab.is_visible("Sending left") and tags(tab) == ["left"]
}
