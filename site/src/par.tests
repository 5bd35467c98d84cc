import ./train { Length, any_train, train_of }

// Tries every way of working the switch, one lap after another, and knows nothing of chains.
fn search_for_fewest_laps(start: Train) -> Int {
  var reached = Set.of([start]), laps = 0
  loop {
    var next = Set<Train>()
    for current in reached {
      if current.is_sorted() { return laps }
      for choice in 0..(1 << current.cars.size) {
        _ = next.add(
          current.after_lap(current.cars.filter(car => ((choice >> (car - 1)) & 1) == 1))
        )
      }
    }

    reached = next
    laps += 1
  }
}

test "par for some trains that were worked out by hand" {
  expect par(train_of([1, 2, 3])) == 0
  expect par(train_of([3, 1, 4, 2])) == 1
  expect par(train_of([2, 4, 1, 3])) == 2
  expect par(train_of([8, 7, 6, 5, 4, 3, 2, 1])) == 3
  expect par(train_of([9, 8, 7, 6, 5, 4, 3, 2, 1])) == 4
}

type ShortLength = Int where 1 <= it <= 6

test "par is what a search of every plan finds" (length: ShortLength, seed: u32) {
  start = any_train(length, seed)
  expect par(start) == search_for_fewest_laps(start)
}

test "the best plan sends every other chain left" {
  expect best_plan(train_of([2, 4, 1, 3])) == [[4, 1], [1, 2, 3]]
}

test "the best plan sorts any train" (length: Length, seed: u32) {
  var current = any_train(length, seed)
  for lefts in best_plan(current) { current = current.after_lap(lefts) }

  expect current.is_sorted()
}
