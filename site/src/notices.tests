// When a notice comes and goes. test/notices.py has the kinds that only a real browser gives.
import test_tabs { css, wait }
import ./helpers { middle, notices_shown, open_game, pick, shuffle, tags }

with test_tabs

test "the notice of a lower par outlasts Start over, but not its train" {
  tab = open_game("/")
  shuffle(tab, 8, "4")
  tab.press("r")
  expect notices_shown(tab) == ["Here's a train with par 3 instead."]
  pick(tab, "The Milk Run")
  expect notices_shown(tab) == []
}

test "a hold on the yard where a notice lay sends the first car left" {
  set_time_limit(120s)
  tab = open_game("/")
  tab.resize(390, 664)
  tab.set_frame_rate(10)
  shuffle(tab, 8, "4")
  expect notices_shown(tab) == ["Here's a train with par 3 instead."]
  (x, y) = middle(tab.bounding_box(css(".toast span")))
  wait(1s)
  tab.tap(css("#switch"))
  wait(3s)
  tab.finger_down(css("main"), x, y)
  wait(600ms)
  tab.finger_up()
  expect tags(tab) == ["left"]
  tab.tap("Pause")
  expect notices_shown(tab) == []
}
