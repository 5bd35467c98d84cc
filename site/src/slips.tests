import ./run { Run }
import ./train { Length, any_train, train_of }

fn slipped(before: Train, lefts: [Int]) -> List<Int> {
  var found = List<Int>()
  for place, car in before.cars {
    if is_slip(before, lefts, place) { found.push(car) }
  }

  found
}

fn chosen_by(bits: Int, cars: [Int]) -> List<Int> {
  cars.filter(car => ((bits >> (car - 1)) & 1) == 1)
}

// The fewest laps that can follow this one. This tries every lap that begins as this one did, and
// knows nothing of the hint.
fn search_for_laps_after(before: Train, lefts: [Int], gone: Int) -> Int {
  var best = 100
  for bits in 0..(1 << before.cars.size) {
    other = chosen_by(bits, before.cars)
    if before.cars[..gone].all(car => other.has(car) == lefts.has(car)) {
      best = min(best, par(before.after_lap(other)))
    }
  }

  best
}

test "slips in some laps that were worked out by hand" {
  expect slipped(train_of([3, 1, 4, 2]), [4, 2]) == [1, 4]
  expect slipped(train_of([3, 5, 1, 4, 2]), [3, 5]) == [5]
  expect slipped(train_of([5, 1, 6, 2, 7, 3, 8, 4]), [1, 2, 3]) == [4]
  expect slipped(train_of([2, 1]), []) == [1]
  expect slipped(train_of([2, 1]), [2]) == [2]
}

test "merely differing from the hint isn't a slip" {
  expect slipped(train_of([3, 5, 1, 4, 2]), [3, 4]) == []
}

type ShortLength = Int where 2 <= it <= 7

test "a car is a slip just when a search finds that it cost a lap" (
  length: ShortLength,
  seed: u32,
  bits: u8,
) {
  before = any_train(length, seed)
  lefts = chosen_by(bits, before.cars)
  for place in 0..length {
    cost =
      search_for_laps_after(before, lefts, place + 1) - search_for_laps_after(before, lefts, place)
    expect cost == if is_slip(before, lefts, place) { 1 } else { 0 }
  }
}

fn send_next_car(edit run: Run, goes_left: Bool) {
  (lap, passed) = (run.laps.size, cars_gone(run))
  while run.laps.size == lap and cars_gone(run) == passed {
    run.roll(250, if goes_left { :left } else { :right })
  }
}

fn cars_gone(run: Run) -> Int {
  if run.lap.is_unzipped() { 0 } else { run.lap.passed }
}

// The model's own, so that it doesn't share a mistake with Run.best_finish.
fn model_best_finish(run: Run) -> Int {
  if run.order.is_sorted() { return run.laps.size }
  run.laps.size + 1 + par(run.forecast(run.hint()))
}

test "a par run is the player's until they slip, and the hint's from then on" (
  length: Length,
  seed: u32,
  whims: List<u8>,
) {
  start = any_train(length, seed)
  if start.is_sorted() { return }

  // The player follows the hint except at their whims, and the model copies them until one costs.
  var player = Run(start), model = Run(start), sent = 0, has_slipped = false
  while not player.is_coming_home() {
    car = player.order.cars[cars_gone(player)]
    send_next_car(edit player, player.hint().has(car) != whims.any(whim => whim % 48 == sent))
    sent += 1
    if model_best_finish(player) > par(start) { has_slipped = true }
    if not has_slipped { model = copy player }
  }

  while not model.is_coming_home() {
    send_next_car(edit model, model.hint().has(model.order.cars[cars_gone(model)]))
  }

  found = par_run(start, player.laps)
  expect found.map(lefts => lefts.sorted()) == model.laps.map(lefts => lefts.sorted())
  expect found.size == par(start) and (has_slipped or found == player.laps)
}
