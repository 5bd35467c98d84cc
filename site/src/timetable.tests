import ./par { chain_of, par }

test "the named trains get harder, and have the chains that their advice says" {
  expect services.map(it => par(it.train)) == [1, 1, 2, 2, 2, 3, 3, 3, 3, 4]
  expect services.map(it => chain_of(it.train.cars, it.train.cars.size) + 1)
    == [2, 2, 3, 4, 4, 5, 8, 7, 8, 9]
}

test "any shuffle can be shared in a link" (size: ShuffleSize, seed: Int) {
  drawn = shuffled(size, seed)
  expect drawn.cars.size == size and from_code(code(drawn)) == drawn
}

test "a link that isn't a jumbled train is refused" {
  text = each(
    "",
    "1",
    "1-2-3",
    "2-2-1",
    "3-1",
    "2--1",
    "2-1-",
    "two-one",
    "99999999999999999999-1",
    "13-12-11-10-9-8-7-6-5-4-3-2-1",
  )
  expect from_code(text) is none
}

test "nothing comes after the last named train" {
  expect after(services[0].train) == services[1].train
  expect after(services[9].train) is none
}
