import test_tabs { css, wait }
import ./helpers { open_game, wait_until_past }

with test_tabs

test "P doesn't start a train that's waiting" {
  tab = open_game("/")
  tab.press("p")
  wait(1s)
  expect tab.is_visible("Press to start")
}

test "a hint that's taken before the start can be undone without a keyboard" {
  tab = open_game("/")
  expect tab.is_disabled("Start over")
  tab.click("Hint")
  expect tab.is_enabled("Start over")
}

table Move   | key: Str | button: Str {
  pause      | "p"      | ".run-buttons button:first-child"
  start_over | "r"      | ".run-buttons button:last-child"
  redo_lap   | "l"      | ".redo"
  hint       | "h"      | ".hint"
  flick      | "space"  | "#switch"
}

type Moves = List<Move> where it.size <= 6

test "each key does just what its button does, and nothing while that's disabled" (moves: Moves) {
  set_time_limit(120s)
  (by_key, by_mouse) = (open_game("/?train=2-1"), open_game("/?train=2-1", browser: "mouse"))
  for tab in [by_key, by_mouse] { tab.set_frame_rate(5) }

  for move in moves {
    by_key.press(move.key)
    if by_mouse.is_enabled(css(move.button)) { by_mouse.click(css(move.button)) }
    wait(400ms)
    expect by_key.texts(css(".play")) == by_mouse.texts(css(".play"))
  }

  // Only the score shows whether a hint still counts against the run.
  for tab in [by_key, by_mouse] { tab.press("space") }
  wait_until_past(by_key, 2)
  for tab in [by_key, by_mouse] { tab.key_down("space") }
  wait(1s)
  expect by_key.stored(:local, "logbook") == by_mouse.stored(:local, "logbook")
}
