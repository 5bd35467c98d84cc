// What a pause costs.
import test_tabs { BrowserTab, css, wait }
import ./helpers { coach, open_game, play_lap, score }

with test_tabs

const costly_advice =
  "Paused while the train is crossing, so this run isn't saved and earns no stars."

const costly_verdict =
  "You paused while the train was crossing. Sort it without that to earn stars."

type Means = key | button | trains | help | hiding

fn pause(tab: BrowserTab, means: Means) {
  match means {
    :key => tab.press("p")
    :button => tab.click("Pause")
    :trains | :help => {
      tab.click(if means == :trains { "Trains" } else { "How to play" })
      tab.click("Close")
    }
    :hiding => {
      tab.hide()
      tab.show()
    }
  }
}

// Sorts 3 1 4 2 in one lap, with a pause after its first car.
fn sort_with_a_pause(tab: BrowserTab, means: Means) {
  tab.set_frame_rate(10)
  tab.press("space")
  play_lap(tab, [3], [])
  pause(tab, means)
  expect coach(tab) == costly_advice
  tab.click("Resume")
  play_lap(tab, [1, 4, 2], [1, 2])
  wait(6s)
  expect tab.is_visible("You sorted 4 cars in 1 lap. It can't be done in fewer.")
  expect tab.count(css(".award")) == 0 and tab.stored(:local, "logbook") is none
}

test "a run that's paused while the train is crossing earns nothing, but the next try does" {
  tab = open_game("/?train=3-1-4-2")
  sort_with_a_pause(tab, each(Means.button, Means.trains, Means.hiding))
  expect tab.is_visible(costly_verdict) and tab.texts(css(".primary")) == ["Try again"]
  tab.click("Try again")
  tab.press("space")
  play_lap(tab, [3, 1, 4, 2], [1, 2])
  expect score(tab)[3] == "1"
  wait(6s)
  expect tab.name_of(css(".award .stars")) == "3 of 3 stars"
}

test "the verdict gives both reasons for a run with a hint and a pause" {
  tab = open_game("/?train=3-1-4-2")
  tab.click("Hint")
  sort_with_a_pause(tab, :key)
  expect tab.is_visible(
    "You had a hint, and paused while the train was crossing. Sort it without either to earn stars."
  )
}
