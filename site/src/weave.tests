import ./train { Length, any_train, train_of }

test "a lap loses nothing if it's a best one, one if it's wasted, and two if it does harm" {
  // 3 1 4 2 stays as it is, and then becomes 4 2 3 1, 4 1 2 3, the same again, and 1 2 3 4.
  woven = rows(train_of([3, 1, 4, 2]), [[], [4, 2], [4, 1], [4], [1, 2, 3]])
  expect woven.map(row => row.laps_lost) == [1, 2, 0, 1, 0]
  expect journey(woven, 3).map(strand => strand.to) == [0, 2, 3, 3, 2]
}

test "each lap has as many slips as laps lost" (length: Length, seed: u32, bits: u16) {
  start = any_train(length, seed)
  if start.is_sorted() { return }
  row = rows(start, [start.cars.filter(car => ((bits >> (car - 1)) & 1) == 1)])[0]
  expect row.strands.count(strand => strand.is_slip) == row.laps_lost
}
