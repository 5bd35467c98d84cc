// Going back to an earlier lap, and practicing from there.
import test_tabs { BrowserTab, css, wait }
import ./helpers {
  advice, between_laps, chalked, leave_to_verdict, listed_slips, marked_slips, open_game, pick,
  play_lap, play_laps, play_to_verdict, position, score, tags, tiles, use_real_browser,
  wait_for_verdict,
}

with test_tabs

const backward_train = "/?train=8-7-6-5-4-3-2-1"
const practice_verdict = "That was practice. Sort it from lap 1 to earn stars."

fn is_practice(tab: BrowserTab) -> Bool { tab.texts(css(".scoreboard .practice")) == ["Practice"] }

fn expect_waiting(tab: BrowserTab, lap: Int, order: [Int]) {
  waiting = position(tab, order[0])
  wait(1s)
  expect position(tab, order[0]) == waiting and tab.is_visible("Press to start")
  expect tiles(tab) == order and tab.texts(css(".wagon")) == order.map(car => "{car}")
  expect score(tab)[0] == "{lap}" and is_practice(tab) == (lap > 1)
  expect (advice(tab) == "Practice from lap {lap}. It isn't saved and earns no stars.") == (lap > 1)
}

fn expect_practice_verdict(tab: BrowserTab, verdict: Str) {
  expect tab.texts(css(".verdict h2")) == [verdict]
  expect tab.texts(css(".aided")) == [practice_verdict] and tab.count(css(".award")) == 0
}

test "Redo lap does nothing until the first car has taken its branch" {
  tab = open_game(backward_train)
  tab.set_frame_rate(10)
  tab.press("h")
  tab.press("l")
  expect tab.is_disabled("Redo lap") and tab.attribute("Hint", "aria-pressed") == "true"
  tab.press("space")
  wait(3279ms)
  tab.press("l")
  expect tab.is_disabled("Redo lap") and tab.is_visible("Sending right")
  wait(2ms)
  tab.click("Redo lap")
  expect_waiting(tab, 1, [8, 7, 6, 5, 4, 3, 2, 1])
  expect tab.is_disabled("Redo lap") and tab.is_disabled("Start over")
}

test "each Redo lap goes back one more, and from lap 1 the run earns stars again" {
  set_time_limit(120s)
  is_by_key = each(true, false)
  tab = open_game(backward_train)
  play_laps(tab, [[7, 5, 3, 1], [5, 1, 6, 2]])
  wait(between_laps)
  play_lap(tab, [5], [])
  for lap, order in reverse [
    [8, 7, 6, 5, 4, 3, 2, 1],
    [7, 5, 3, 1, 8, 6, 4, 2],
    [5, 1, 6, 2, 7, 3, 8, 4],
  ] {
    if is_by_key { tab.press("l") } else { tab.click("Redo lap") }
    expect_waiting(tab, lap + 1, order)
  }

  play_to_verdict(tab, [[7, 5, 3, 1], [5, 1, 6, 2], [1, 2, 3, 4]])
  expect tab.name_of(css(".award .stars")) == "3 of 3 stars"
  expect tab.stored(:local, "logbook") == `{"fewest_laps":{"8-7-6-5-4-3-2-1":3}}`
}

test "while a lap's first car approaches, Redo lap goes back to the lap before, once for a long press" {
  tab = open_game("/?train=2-1")
  play_laps(tab, [[], []])
  wait(between_laps + 400ms)
  expect score(tab)[0] == "3"
  tab.key_down("l")
  tab.key_repeat("l")
  expect_waiting(tab, 2, [2, 1])

  // Nor does P start a practice run that's waiting.
  tab.press("p")
  expect_waiting(tab, 2, [2, 1])
  expect tab.is_disabled("Pause")
}

test "an earlier score stands, and practice is the only reason for no stars" {
  tab = open_game("/?train=3-5-1-4-2")
  play_laps(tab, [[5, 1, 2], [1, 2, 3, 4]])
  tab.press("l")
  expect_waiting(tab, 2, [5, 1, 2, 3, 4])
  expect score(tab)[3] == "2"
  tab.press("space")
  expect advice(tab) == "Still on par. This order needs 1 more lap."
  play_lap(tab, [5], [])
  tab.press("p")
  expect advice(tab) == "Paused. Take your time to plan." and is_practice(tab)
  tab.press("h")
  tab.press("p")
  play_lap(tab, [1, 2, 3, 4], [1, 2, 3, 4])
  expect is_practice(tab)
  wait_for_verdict()
  expect_practice_verdict(tab, "Right on par!")
  expect tab.stored(:local, "logbook") == `{"fewest_laps":{"3-5-1-4-2":2}}`
}

test "going back puts the hint away, and treats the chalk as a new run does" {
  tab = open_game("/?train=3-5-1-4-2")
  play_laps(tab, [[5, 1, 2]])
  tab.click("Chalk car 1")
  tab.press("h")
  tab.click("Chalk car 5")
  wait(between_laps)
  play_lap(tab, [5], [])
  if each(false, true) { tab.press("h") }
  tab.press("l")
  expect tab.attribute("Hint", "aria-pressed") == "false" and chalked(tab) == [1]
  tab.click("Chalk car 2")
  tab.press("r")
  play_laps(tab, [[5, 1, 2]])
  expect chalked(tab) == [1, 2] and not is_practice(tab)
}

test "the kept laps count toward the limit of ten, and L works at the verdict" {
  set_time_limit(120s)
  tab = open_game("/?train=2-1")
  slips = List.filled_by(10, index => "Lap {index + 1}: car 1 went right, and cost a lap.")
  play_to_verdict(tab, List.filled(10, List<Int>()))
  expect tab.is_visible("The zipper stuck") and listed_slips(tab) == slips
  tab.press("l")
  expect_waiting(tab, 10, [2, 1])
  play_to_verdict(tab, [[]])
  expect_practice_verdict(tab, "The zipper stuck")
  expect listed_slips(tab) == slips
  tab.press("l")
  play_to_verdict(tab, [[1]])
  expect_practice_verdict(tab, "9 over par")
  expect listed_slips(tab) == slips[..9] and tab.stored(:local, "logbook") is none
}

type Ending = start_over | try_again | pick_train | reload

test "starting over, trying again, picking the train and reloading all end practice" {
  tab = open_game("/?train=3-1-4-2")
  play_laps(tab, [[4], []])
  tab.press("l")
  expect_waiting(tab, 2, [4, 3, 1, 2])
  expect tab.address() == "/?train=3-1-4-2"
  match each(Ending.all) {
    :start_over => tab.click("Start over")
    :try_again => {
      play_to_verdict(tab, [[4, 1, 2], [1, 2, 3]])
      tab.click("Copy a link")
      expect (tab.copied() else "").ends_with("/?train=3-1-4-2")
      tab.click("Try again")
    }
    :pick_train => pick(tab, "First Stitch")
    :reload => tab.reload()
  }

  expect_waiting(tab, 1, [3, 1, 4, 2])
}

test "each lap of the player's run after the first has a button to practice from it" {
  tab = open_game("/?train=3-1-4-2")
  buttons = css(".practice-buttons button")
  play_to_verdict(tab, [[4, 2], [4, 1], [1, 2, 3]])
  expect tab.texts(buttons) == ["Practice from lap 2", "Practice from lap 3"]
  tab.click("A par run")
  expect tab.texts(buttons) == []
  tab.click("Your run")
  tab.click("Practice from lap 2")
  expect_waiting(tab, 2, [4, 2, 3, 1])

  // The slips of a lap that's kept are still there, and so is the choice of laps.
  play_to_verdict(tab, [[4, 1], [1, 2, 3]])
  expect marked_slips(tab) == [["1", "4"], [], []] and tab.count(buttons) == 2
  tab.click("Try again")
  play_to_verdict(tab, [[1, 2]])
  expect tab.texts(buttons) == []
}

test "practice runs at its lap's speed, and making par in it doesn't better the score" {
  set_time_limit(120s)
  tab = open_game(backward_train)
  play_to_verdict(tab, [[7, 5, 3, 1], [5, 1, 6, 2], [1, 2, 3], [1, 2, 3, 4]])
  expect listed_slips(tab) == ["Lap 3: car 4 went right, and cost a lap."]
  tab.click("Practice from lap 3")
  expect_waiting(tab, 3, [5, 1, 6, 2, 7, 3, 8, 4])
  expect score(tab) == ["3", "3", "1.5×", "4"]

  // Car 5 is due at 2160 ms, and car 1 at 2700.
  tab.press("space")
  wait(2159ms)
  expect tags(tab) == []
  wait(2ms)
  expect tags(tab) == ["right"]
  tab.key_down("space")
  wait(538ms)
  expect tags(tab) == ["right"]
  wait(2ms)
  expect tags(tab) == ["right", "left"]
  tab.key_up("space")
  play_lap(tab, [6, 2, 7, 3, 8, 4], [2, 3, 4])
  wait_for_verdict()
  expect_practice_verdict(tab, "Right on par!")
  expect listed_slips(tab) == ["No slips."] and marked_slips(tab) == [[], [], []]
  tab.click("Try again")
  expect score(tab)[3] == "4"
  tab.reload()
  expect score(tab)[3] == "4"
}

test "the keys are still heard after a button that went back is removed or disabled" {
  set_time_limit(120s)
  tab = open_game("/?train=2-1")
  use_real_browser(tab)
  play_to_verdict(tab, [[], [], [1]])
  tab.press_in("Practice from lap 3", "enter")
  tab.press("l")
  expect_waiting(tab, 2, [2, 1])
  tab.click("Redo lap")
  expect_waiting(tab, 1, [2, 1])
  play_laps(tab, [[1]])
  tab.press("l")
  expect_waiting(tab, 1, [2, 1])
  expect score(tab)[3] == "1"
}

test "the help explains slips and practice, and gives the key" {
  tab = open_game("/")
  tab.click("How to play")
  expect tab.has_text(css(".help"), "A slip is a car whose branch cost you a lap")
  expect tab.has_text(css(".help"), "that's practice, which isn't saved and earns no stars")
  expect tab.texts(css(".help"))[0].contains("Redo lap L")
}

test "a practice run's verdict offers the later laps, each at its own speed" {
  tab = open_game("/")
  for (lap, speed) in [("4", "1.8×"), ("10", "2.6×")] {
    leave_to_verdict(tab)
    tab.click("Practice from lap {lap}")
    expect score(tab) == [lap, "1", speed]
  }
}
