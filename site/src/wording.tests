import test_tabs { wait }
import ./helpers { advice, between_laps, open_game, play_lap, play_laps }
import ./train { any_train }

test "the advice says that par has slipped away as soon as it has, even in the first lap"
    with test_tabs {
  tab = open_game("/?train=3-5-1-4-2")
  tab.set_frame_rate(10)
  tab.press("space")
  play_lap(tab, [3], [3])
  expect advice(tab) == "Each car takes its branch as its front wheels reach the switch."
  play_lap(tab, [5], [5])
  expect advice(tab) == "Par has slipped away."
  play_lap(tab, [1, 4], [])
  expect advice(tab) == "Par has slipped away."
  play_lap(tab, [2], [])
  expect advice(tab) == "Par has slipped away. This order needs 2 more laps."
}

test "in a later lap, the first car can keep par or lose it" with test_tabs {
  goes_left = each(false, true)
  tab = open_game("/?train=8-7-6-5-4-3-2-1")
  play_laps(tab, [[7, 5, 3, 1]])
  wait(between_laps)
  play_lap(tab, [7], List.filled(if goes_left { 1 } else { 0 }, 7))
  expect advice(tab)
    == if goes_left {
      "Par has slipped away."
    } else {
      "Still on par. This order needs 2 more laps."
    }
}

// The fewest laps that the whole run can take. This tries every way of sending the cars that are
// still to come, and knows nothing of the hint.
fn search_for_best_finish(run: Run) -> Int {
  cars = run.order.cars
  var best = 100
  for choice in 0..(1 << cars.size) {
    planned = cars.filter(car => ((choice >> (car - 1)) & 1) == 1)
    best = min(best, run.laps.size + 1 + par(run.forecast(planned)))
  }

  best
}

type ShortLength = Int where 2 <= it <= 7

test "after each car, the advice agrees with a search" (
  length: ShortLength,
  seed: u32,
  whims: List<u8>,
) {
  var run = Run(any_train(length, seed)), sent = 0, had_par_at_last_join = true
  if run.order.is_sorted() { return }
  loop {
    // The player follows the hint, except at their whims, which may or may not be slips.
    car = run.order.cars[sent % length]
    goes_left = run.hint().has(car) != whims.any(whim => whim % 32 == sent)
    while (run.lap.number - 1) * length + run.lap.passed <= sent {
      run.roll(250, if goes_left { :left } else { :right })
    }

    sent += 1
    if run.is_coming_home() { return }
    best_finish = search_for_best_finish(run)
    expect run.best_finish() == best_finish
    has_par = best_finish == par(run.start)
    if sent % length == 0 { had_par_at_last_join = has_par }
    said = progress(run)
    if has_par {
      expect said.starts_with(
        if sent < length { "Each car takes" } else { "Still on par. This order needs" }
      )
    } else if had_par_at_last_join {
      expect said == "Par has slipped away."
    } else {
      expect said.starts_with("Par has slipped away. This order needs")
        or said.ends_with("the shift ends sooner.")
    }
  }
}
