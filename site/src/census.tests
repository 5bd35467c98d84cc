import ./train { Length, every_train }

test "the counts match a table of Eulerian numbers" {
  expect [1, 2, 3, 4].map(wanted => count(4, wanted)) == [11, 11 + 1, 0, 0]
  expect [1, 2, 3, 4].map(wanted => count(9, wanted)) == [502, 102_842, 259_534, 1]
  expect count(10, 4) == 1013 + 1 and count(12, 1) == 4083
  expect count(12, 4) == 10_187_685 + 478_271 + 4083 + 1
  expect [0, 1, 2, 3, 4].sum(wanted => count(12, wanted)) == 479_001_600
}

test "each short train is numbered once, under its own par" {
  (size, wanted) = (each(1..=7), each(0..=4))
  numbered = List.filled_by(count(size, wanted), index => nth(size, wanted, index).cars)
  expect numbered.sorted()
    == every_train(size).filter(it => par(it) == wanted).map(it => it.cars).sorted()
}

test "two numbers give two trains, of the length and par that were asked for" (
  size: Length,
  one: u32,
  other: u32,
) {
  for wanted in 0..=4 {
    total = count(size, wanted)
    if total == 0 { continue }
    indexes = Set.of([0, total - 1, Int(one) % total, Int(other) % total])
    var found = Set<Train>()
    for index in indexes {
      drawn = nth(size, wanted, index)
      expect drawn.cars.size == size and par(drawn) == wanted and found.add(drawn)
    }
  }
}
