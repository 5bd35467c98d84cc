import test_tabs { css, role, wait }
import ./helpers { is_held, open_game, use_real_browser, wait_until_past }

with test_tabs

test "a Space that's held to the end doesn't scroll the verdict away" {
  set_time_limit(120s)
  tab = open_game("/?train=2-1")
  tab.resize(800, 400)
  tab.set_frame_rate(5)
  tab.press("space")
  wait(3700ms)
  tab.key_down("space")
  wait(7s)
  before = tab.bounding_box(role(:heading, "Right on par!"))
  for _ in 0..5 {
    tab.key_repeat("space")
    wait(300ms)
  }

  expect tab.bounding_box(role(:heading, "Right on par!")) == before
}

test "a key that went down for the switch presses nothing else, wherever the focus goes" {
  set_time_limit(180s)
  (key, button) = (each("space", "enter"), each("Chalk car 4", "Pause", "Trains", "How to play"))
  tab = open_game("/")
  use_real_browser(tab)
  tab.focus(css("#switch"))
  tab.key_down(key)
  wait(100ms)
  tab.click(button)
  before = tab.screen()
  tab.key_repeat(key)
  expect tab.screen() == before
  dialogs = tab.count(role(:dialog))
  tab.key_up(key)
  expect tab.count(role(:dialog)) == dialogs and not is_held(tab)
}

test "a long press of Space or Enter still presses a button that it began on" {
  set_time_limit(120s)
  key = each("space", "enter")
  tab = open_game("/")
  tab.click("Trains")
  use_real_browser(tab)
  tab.key_down(key)
  tab.key_repeat(key)
  tab.key_up(key)
  expect tab.count(role(:dialog)) == 0 and tab.is_visible("Press to start")
}

test "P doesn't start a train that's waiting" {
  tab = open_game("/")
  tab.press("p")
  wait(1s)
  expect tab.is_visible("Press to start")
}

test "a hint that's taken before the start can be undone without a keyboard" {
  tab = open_game("/")
  expect tab.is_disabled("Start over")
  tab.click("Hint")
  expect tab.is_enabled("Start over")
}

table Move   | key: Str | button: Str {
  pause      | "p"      | ".run-buttons button:first-child"
  start_over | "r"      | ".run-buttons button:last-child"
  redo_lap   | "l"      | ".redo"
  hint       | "h"      | ".hint"
  flick      | "space"  | "#switch"
}

type Moves = List<Move> where it.size <= 6

test "each key does just what its button does, and nothing while that's disabled" (moves: Moves) {
  set_time_limit(120s)
  (by_key, by_mouse) = (open_game("/?train=2-1"), open_game("/?train=2-1", browser: "mouse"))
  for tab in [by_key, by_mouse] { tab.set_frame_rate(5) }

  for move in moves {
    by_key.press(move.key)
    if by_mouse.is_enabled(css(move.button)) { by_mouse.click(css(move.button)) }
    wait(400ms)
    expect by_key.texts(css(".play")) == by_mouse.texts(css(".play"))
  }

  // Only the score shows whether a hint still counts against the run.
  for tab in [by_key, by_mouse] { tab.press("space") }
  wait_until_past(by_key, 2)
  for tab in [by_key, by_mouse] { tab.key_down("space") }
  wait(1s)
  expect by_key.stored(:local, "logbook") == by_mouse.stored(:local, "logbook")
}
