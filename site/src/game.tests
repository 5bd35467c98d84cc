// Whole games on the page, against a plain model that uses none of the rules' code.
import test_tabs { BrowserTab, css, wait }
import ./helpers { between_laps, open_game, set_switch, tags, thread }

with test_tabs

const milliseconds_between_cars = [820, 660, 540, 450, 400, 370, 350, 335, 325, 320]

// Plays a whole lap by the clock. The switch is set the wrong way for each car, except for 2 ms on
// either side of the moment that it's due.
fn flick_through_lap(tab: BrowserTab, order: [Int], lefts: [Int], gap: Duration) {
  wait(gap * 3 + 2ms)
  for car in order {
    set_switch(tab, not lefts.has(car))
    wait(gap - 4ms)
    set_switch(tab, lefts.has(car))
    wait(4ms)
    set_switch(tab, not lefts.has(car))
  }

  wait(between_laps - 2ms)
}

fn written(order: [Int]) -> Text { order.map(car => "{car}").join("-") }

fn column(order: [Int], car: Int) -> Int { 1 + (order.find(car) else panic("no such car")) }

// Plays the plan and reads back the braid.
fn play_and_compare(start: [Int], plan: [List<Int>]) -> BrowserTab {
  tab = open_game("/?train={written(start)}")
  tab.set_frame_rate(5)
  tab.press("space")
  var order = start.list(), threads = Map<Int, List<Text>>()
  for lap, lefts in plan {
    flick_through_lap(tab, order, lefts, 1ms * milliseconds_between_cars[lap])
    joined = order.sorted_by(car => not lefts.has(car))
    for car in order {
      side = if lefts.has(car) { "left" } else { "right" }
      threads.get_or_insert(car, []).push("{column(order, car)} {side} {column(joined, car)}")
    }

    order = joined
  }

  wait(200ms)
  for car, expected in threads { expect thread(tab, car) == expected }

  tab
}

test "the longest train is sorted on the last and fastest lap, by flicks of the switch" {
  set_time_limit(120s)
  start = [12, 11, 10, 9, 8, 7, 6, 5, 4, 3, 2, 1]

  // Six laps stir the cars, and four sort them by the bits of their numbers.
  var plan: List<List<Int>> = [[3, 7, 12], [], [1, 2, 5, 8, 9, 11], start, [6], [2, 4, 9, 10]]
  for bit in [1, 2, 4, 8] { plan.push(start.filter(car => (car & bit) == 0)) }

  tab = play_and_compare(start, plan)
  expect tab.is_visible("You sorted 12 cars in 10 laps. It can be done in 4.")
  expect tab.stored(:local, "logbook") == `{"fewest_laps":{"12-11-10-9-8-7-6-5-4-3-2-1":10}}`
}

test "a train that's never sorted earns no stars and no score" {
  set_time_limit(120s)
  tab = play_and_compare([2, 3, 1], List.filled_by(10, lap => List.filled(1, 3 - lap % 2)))
  expect tab.is_visible("The zipper stuck") and tab.name_of(css(".award .stars")) == "0 of 3 stars"
  expect tab.stored(:local, "logbook") is none
}

test "the shortest train is sorted in one lap" {
  tab = play_and_compare([2, 1], [[1]])
  expect tab.is_visible("Right on par!")
}

test "a screen that stalls doesn't rush cars past the player" {
  tab = open_game("/")
  tab.set_frame_rate(2)
  tab.press("space")

  // Each frame counts for a quarter of a second, and the first car is due after 3.28.
  wait(6500ms)
  expect tags(tab).size == 0
  wait(500ms)
  expect tags(tab).size == 1
}
