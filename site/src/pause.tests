// What a pause costs.
import test_tabs { BrowserTab, css, wait }
import ./helpers { advice, open_game, play_lap, play_laps, score, set_switch, wait_for_verdict }

with test_tabs

const free_advice = "Paused. Take your time to plan."

const costly_advice =
  "Paused while the train is crossing, so this run isn't saved and earns no stars."

const costly_verdict =
  "You paused while the train was crossing. Sort it without that to earn stars."

type Means = key | button | trains | help | hiding

fn pause(tab: BrowserTab, means: Means) {
  match means {
    :key => tab.press("p")
    :button => tab.click("Pause")
    :trains | :help => {
      tab.click(if means == :trains { "Trains" } else { "How to play" })
      tab.click("Close")
    }
    :hiding => {
      tab.hide()
      tab.show()
    }
  }
}

// Sorts 3 1 4 2 in one lap, with a pause after its first car.
fn sort_with_a_pause(tab: BrowserTab, means: Means) {
  tab.set_frame_rate(10)
  tab.press("space")
  play_lap(tab, [3], [])
  pause(tab, means)
  expect advice(tab) == costly_advice
  tab.click("Resume")
  play_lap(tab, [1, 4, 2], [1, 2])
  wait_for_verdict()
  expect tab.is_visible("You sorted 4 cars in 1 lap. It can't be done in fewer.")
  expect tab.count(css(".award")) == 0 and tab.stored(:local, "logbook") is none
}

test "a run that's paused while the train is crossing earns nothing, but the next try does" {
  tab = open_game("/?train=3-1-4-2")
  sort_with_a_pause(tab, each(Means.button, Means.trains, Means.hiding))
  expect tab.is_visible(costly_verdict) and tab.texts(css(".primary")) == ["Try again"]
  tab.click("Try again")
  play_laps(tab, [[1, 2]])
  expect score(tab)[3] == "1"
  wait_for_verdict()
  expect tab.name_of(css(".award .stars")) == "3 of 3 stars"
}

test "the help says what a pause costs" {
  tab = open_game("/")
  tab.click("How to play")
  expect tab.has_text(css(".help"), "the train is crossing. If you pause then")
  expect tab.has_text(css(".help"), "isn't saved and earns no stars")
}

test "the verdict gives both reasons for a run with a hint and a pause" {
  tab = open_game("/?train=3-1-4-2")
  tab.click("Hint")
  sort_with_a_pause(tab, :key)
  expect tab.is_visible(
    "You had a hint, and paused while the train was crossing. Sort it without either to earn stars."
  )
}

// Sorts 3 5 1 4 2 in two laps by the clock, with a pause at each of these times. Returns the advice
// that each pause gave.
fn make_par_with_pauses(tab: BrowserTab, pauses: [Int], means: Means) -> List<Text> {
  // These hold for 5, 1 and 2, and then for 1, 2, 3 and 4.
  throws = [3700, 5300, 6100, 7000, 15_100, 18_000]
  tab.set_frame_rate(5)
  tab.press("space")
  var now = 0, said = List<Text>()
  for time in (throws.list() + pauses).sorted() {
    wait(1ms * (time - now))
    now = time
    if pauses.has(time) {
      set_switch(tab, false)
      pause(tab, means)
      said.push(advice(tab))
      tab.click("Resume")
      wait(700ms)
    }

    set_switch(tab, throws.count(it => it <= time) % 2 == 1)
  }

  wait_for_verdict()
  expect tab.is_visible("Right on par!")
  said
}

test "pauses before the first car, between laps and on the way home are free" {
  tab = open_game("/?train=3-5-1-4-2")
  said = make_par_with_pauses(tab, [3279, 6561, 14_000, 19_000], :key)
  expect said == List<Text>.filled(4, free_advice)
  expect tab.name_of(css(".award .stars")) == "3 of 3 stars"
  expect tab.stored(:local, "logbook") == `{"fewest_laps":{"3-5-1-4-2":2}}`
}

test "by any means and in any lap, a pause costs just from the first car until the last" {
  set_time_limit(120s)
  (first, last) = each((3280, 6560), (14_800, 17_440))
  (time, means) = (each(first - 1, first, last - 1, last), each(Means.all))
  tab = open_game("/?train=3-5-1-4-2")
  tab.store(:local, "logbook", `{"fewest_laps":{"3-5-1-4-2":3}}`)

  // A later pause is free either way, and doesn't undo an earlier one's cost.
  said = make_par_with_pauses(tab, [time, 19_000], means)
  if first <= time < last {
    expect tab.stored(:local, "logbook") == `{"fewest_laps":{"3-5-1-4-2":3}}`
    expect said == [costly_advice, free_advice]
    expect tab.is_visible(costly_verdict) and tab.count(css(".award")) == 0
  } else {
    expect tab.stored(:local, "logbook") == `{"fewest_laps":{"3-5-1-4-2":2}}`
    expect said == [free_advice, free_advice]
    expect tab.name_of(css(".award .stars")) == "3 of 3 stars"
  }
}
