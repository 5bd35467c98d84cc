import test_tabs { BrowserTab, css, wait }
import ./helpers { coach, is_held, open_game, play_lap, thread }

with test_tabs

// 3 1 4 2 becomes 4 2 3 1, then 4 1 2 3, and then 1 2 3 4.
fn finish_in_three_laps() -> BrowserTab {
  tab = open_game("/")
  tab.set_frame_rate(20)
  tab.press("space")
  play_lap(tab, [3, 1, 4, 2], [4, 2])
  wait(5600ms)
  play_lap(tab, [4, 2, 3, 1], [4, 1])
  wait(5600ms)
  play_lap(tab, [4, 1, 2, 3], [1, 2, 3])
  wait(6s)
  tab
}

test "the braid traces each car through every lap" {
  tab = finish_in_three_laps()
  expect thread(tab, 1) == ["2 right 4", "4 left 2", "2 left 1"]
  expect thread(tab, 2) == ["4 left 2", "2 right 3", "3 left 2"]
  expect thread(tab, 3) == ["1 right 3", "3 right 4", "4 left 3"]
  expect thread(tab, 4) == ["3 left 1", "1 left 1", "1 right 4"]
  expect tab.texts(css(".bead[transform='translate(0 0)']")) == ["3", "4", "4"]
  expect tab.texts(css(".bead[transform='translate(0 150)']")) == ["1"]
}

test "each branch's band lies behind its own threads" {
  tab = finish_in_three_laps()

  // In the last lap, the left threads cross at -24, 22 and 68, and the right one at 162.
  (left, right) = (css(".lap:last-of-type .left rect"), css(".lap:last-of-type .right rect"))
  expect tab.attribute(left, "x") == "-47" and tab.attribute(left, "width") == "138"
  expect tab.attribute(right, "x") == "139" and tab.attribute(right, "width") == "46"
}

test "the verdict counts the laps, and the braid shows where they were lost" {
  tab = finish_in_three_laps()
  expect tab.is_visible("2 over par")
  expect tab.is_visible("You sorted 4 cars in 3 laps. It can be done in 1.")
  expect tab.texts(css(".caption, .lost")) == ["Lap 1", "lost 2 laps", "Lap 2", "Lap 3"]
}

test "one car can be followed, and let go again" {
  tab = finish_in_three_laps()
  tab.click("Follow car 1")
  expect tab.is_visible(
    "Car 1 started 2nd, and went right to 4th, then left to 2nd, then left to 1st."
  )
  expect tab.count(css(".dimmed")) == 9 and tab.count(css(".dimmed[data-car='1']")) == 0
  tab.click("Follow car 1")
  expect tab.count(css(".dimmed")) == 0
}

test "a par run is there to compare with" {
  tab = finish_in_three_laps()
  tab.click("A par run")
  expect thread(tab, 2) == ["4 left 2"] and thread(tab, 3) == ["1 right 3"]
}

test "a Space that's held to the end doesn't skip the braid, or stick for the next try" {
  tab = open_game("/")
  tab.press("space")
  play_lap(tab, [3, 1, 4, 2], [1, 2])
  tab.key_down("space")
  wait(6s)
  tab.key_repeat("space")
  tab.key_up("space")
  expect tab.is_visible("Right on par!")
  expect tab.is_visible("You sorted 4 cars in 1 lap. It can't be done in fewer.")
  tab.click("Try again")
  expect tab.is_visible("Press to start") and not is_held(tab)
}

test "a train that's left alone stops after ten laps" {
  tab = open_game("/")
  tab.set_frame_rate(4)
  tab.press("space")
  wait(85s)
  expect coach(tab) == "That was the last of your 10 laps."
  wait(6s)
  expect tab.is_visible("Still jumbled after 10 laps. It can be done in 1.")
  expect thread(tab, 4) == List.filled(10, "3 right 3")
}

test "with one lap left, the player is told whether that's enough" {
  (code, words) = each(
    ("3-1-4-2", "Par has slipped away. This order needs 1 more lap."),
    ("2-4-1-3", "This order needs 2 more laps, and the shift ends sooner."),
  )
  tab = open_game("/?train={code}")
  tab.set_frame_rate(4)
  tab.press("space")
  wait(78s)
  expect coach(tab) == words
}
