import test_tabs { wait }
import ./helpers { coach, open_game, play_lap }

test "the advice says that par has slipped away as soon as it has, even in the first lap"
    with test_tabs {
  tab = open_game("/?train=3-5-1-4-2")
  tab.set_frame_rate(10)
  tab.press("space")
  play_lap(tab, [3], [3])
  expect coach(tab) == "Each car takes its branch as its front wheels reach the switch."
  play_lap(tab, [5], [5])
  expect coach(tab) == "Par has slipped away."
  play_lap(tab, [1, 4], [])
  expect coach(tab) == "Par has slipped away."
  play_lap(tab, [2], [])
  expect coach(tab) == "Par has slipped away. This order needs 2 more laps."
}

test "in a later lap, the first car can keep par or lose it" with test_tabs {
  goes_left = each(false, true)
  tab = open_game("/?train=8-7-6-5-4-3-2-1")
  tab.set_frame_rate(10)
  tab.press("space")
  play_lap(tab, [8, 7, 6, 5, 4, 3, 2, 1], [7, 5, 3, 1])
  wait(5600ms)
  play_lap(tab, [7], List.filled(if goes_left { 1 } else { 0 }, 7))
  expect coach(tab)
    == if goes_left {
      "Par has slipped away."
    } else {
      "Still on par. This order needs 2 more laps."
    }
}
