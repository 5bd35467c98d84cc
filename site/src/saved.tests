import test_tabs { BrowserTab, css, open_blank_tab, open_tab, wait }
import ./helpers { between_laps, open_game, play_lap, play_laps, score, wait_for_verdict }

with test_tabs

const first_train = "/?train=3-1-4-2"

fn sort_first_train(tab: BrowserTab, wasted_laps: Int = 0) {
  var plan = List.filled(wasted_laps, List<Int>())
  plan.push([1, 2])
  play_laps(tab, plan)
}

test "par earns three stars, one over earns two, and any other finish earns one" {
  (wasted_laps, stars) = each((0, 3), (1, 2), (2, 1))
  tab = open_game("/")
  sort_first_train(tab, wasted_laps: wasted_laps)
  wait_for_verdict()
  expect tab.name_of(css(".award .stars")) == "{stars} of 3 stars"
  tab.click("Trains")
  expect tab.name_of(css("li:nth-child(1) .stars")) == "{stars} of 3 stars"
  expect tab.name_of(css("li:nth-child(2) .stars")) == "0 of 3 stars"
}

test "a score is saved without waiting for the braid, and the next visit moves on" {
  tab = open_game("/")
  sort_first_train(tab)
  tab.reload()
  expect tab.is_visible("The Milk Run")
  tab.visit(first_train)
  expect score(tab) == ["1", "1", "1.0×", "1"]
}

test "a score of several laps is kept for the train that was set, and not for an order on the way" {
  tab = open_game("/?train=3-5-1-4-2")
  play_laps(tab, [[5, 1, 2]])
  wait(between_laps)
  expect tab.stored(:local, "logbook") is none
  play_lap(tab, [5, 1, 2, 3, 4], [1, 2, 3, 4])
  expect tab.stored(:local, "logbook") == `{"fewest_laps":{"3-5-1-4-2":2}}`
  tab.reload()
  expect score(tab) == ["1", "2", "1.0×", "2"]
  tab.click("Trains")
  expect tab.name_of(css("li:nth-child(3) .stars")) == "3 of 3 stars"
}

test "the best score only gets better, whichever tab makes it" {
  (one, other) = (open_game(first_train), open_game(first_train))
  sort_first_train(one, wasted_laps: 1)
  expect score(other)[3] == "2"
  sort_first_train(other)
  one.click("Try again")
  sort_first_train(one, wasted_laps: 2)
  expect score(one)[3] == "1"
}

test "a run with a hint earns nothing, even if the hint was put away, but the next try does" {
  tab = open_game("/")
  tab.click("Hint")
  tab.click("Hint")
  sort_first_train(tab)
  wait_for_verdict()
  expect tab.is_visible("You had a hint. Sort it without one to earn stars.")
  tab.click("Try again")
  expect score(tab).size == 3
  sort_first_train(tab)

  // Asking for a hint once the train is sorted costs nothing.
  tab.press("h")
  wait_for_verdict()
  expect tab.name_of(css(".award .stars")) == "3 of 3 stars"
}

test "a hint in a later lap costs the score too, and isn't left showing for the next try" {
  tab = open_game("/")
  play_laps(tab, [[]])
  wait(between_laps)
  tab.press("h")
  play_lap(tab, [3, 1, 4, 2], [1, 2])
  wait_for_verdict()
  expect tab.is_visible("1 over par") and tab.stored(:local, "logbook") is none
  tab.click("Try again")
  expect tab.count(css(".chalk")) == 0 and tab.attribute("Hint", "aria-pressed") == "false"
}

test "the game can be played when what's saved is damaged and the storage is full" {
  tab = open_blank_tab()
  tab.store(:local, "logbook", `{"fewest_laps": {"3-1-4-2": -5}}`)
  tab.set_storage_full(true)
  tab.visit("/")
  sort_first_train(tab)
  wait_for_verdict()
  expect tab.is_visible("Right on par!")
}

test "a train can be sorted with the sound on, which stays off once it's turned off" {
  set_time_limit(120s)
  tab = open_tab("/")
  sort_first_train(tab)
  expect tab.is_visible("All in order. Zipping up!")
  expect tab.attribute("Sound", "aria-pressed") == "true"
  tab.click("Sound")
  tab.reload()
  expect tab.attribute("Sound", "aria-pressed") == "false"
}
