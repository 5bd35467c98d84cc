import ./train { any_train, train_of }

fn slipped(before: Train, lefts: [Int]) -> List<Int> {
  var found = List<Int>()
  for place, car in before.cars {
    if is_slip(before, lefts, place) { found.push(car) }
  }

  found
}

fn chosen_by(bits: Int, cars: [Int]) -> List<Int> {
  cars.filter(car => ((bits >> (car - 1)) & 1) == 1)
}

// Tries every lap that begins as this one did, and knows nothing of the hint.
fn search_for_best_finish(before: Train, lefts: [Int], gone: Int) -> Int {
  var best = 100
  for bits in 0..(1 << before.cars.size) {
    other = chosen_by(bits, before.cars)
    if before.cars[..gone].all(car => other.has(car) == lefts.has(car)) {
      best = min(best, 1 + par(before.after_lap(other)))
    }
  }

  best
}

test "slips in some laps that were worked out by hand" {
  expect slipped(train_of([3, 1, 4, 2]), [4, 2]) == [1, 4]
  expect slipped(train_of([3, 5, 1, 4, 2]), [3, 5]) == [5]
  expect slipped(train_of([5, 1, 6, 2, 7, 3, 8, 4]), [1, 2, 3]) == [4]
  expect slipped(train_of([2, 1]), []) == [1]
  expect slipped(train_of([2, 1]), [2]) == [2]
}

test "merely differing from the hint isn't a slip" {
  expect slipped(train_of([3, 5, 1, 4, 2]), [3, 4]) == []
}

type ShortLength = Int where 2 <= it <= 7

test "a car is a slip just when a search finds that it cost a lap" (
  length: ShortLength,
  seed: u32,
  bits: u8,
) {
  before = any_train(length, seed)
  lefts = chosen_by(bits, before.cars)
  for place in 0..length {
    cost = search_for_best_finish(before, lefts, place + 1)
      - search_for_best_finish(before, lefts, place)
    expect cost == if is_slip(before, lefts, place) { 1 } else { 0 }
  }
}
