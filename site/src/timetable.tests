import time
import ./par { chain_of, par }
import ./train { every_train, train_of }

test "the named trains get harder, and have the chains that their advice says" {
  expect services.map(it => par(it.train)) == [1, 1, 2, 2, 2, 3, 3, 3, 3, 4]
  expect services.map(it => chain_of(it.train.cars, it.train.cars.size) + 1)
    == [2, 2, 3, 4, 4, 5, 8, 7, 8, 9]
}

test "any shuffle can be shared in a link" (size: ShuffleSize, seed: Int) {
  drawn = shuffled(size, seed)
  expect drawn.cars.size == size and from_code(code(drawn)) == drawn
}

test "a link that isn't a jumbled train is refused" {
  text = each(
    "",
    "1",
    "1-2-3",
    "2-2-1",
    "3-1",
    "2--1",
    "2-1-",
    "two-one",
    "99999999999999999999-1",
    "13-12-11-10-9-8-7-6-5-4-3-2-1",
  )
  expect from_code(text) is none
}

test "nothing comes after the last named train" {
  expect after(services[0].train) == services[1].train
  expect after(services[9].train) is none
}

test "each day's train stays as it was" {
  (day, expected) =
    each(("2027-01-08", "9-2-7-1-10-8-5-3-6-4"), ("2027-03-01", "2-3-4-5-8-6-1-9-7-10"))
  expect code(daily(time.Date.parse(day) else panic("{day} isn't a date"))) == expected
}

fn backward(size: Int) -> Train { train_of(List.filled_by(size, place => size - place)) }

test "a shuffle has the par that's wanted, or else the highest that its length allows" (
  size: ShuffleSize,
  wanted: ShufflePar,
  seed: Int,
) {
  drawn = shuffled_with_par(size, wanted, seed, backward(2))
  highest = if size >= 9 { 4 } else if size >= 5 { 3 } else { 2 }
  expect drawn.cars.size == size and par(drawn) == min(wanted, highest)
}

test "the par is lowered if its only train is in the yard, and not if there's another" {
  dealt = [3, 4, 5, 6, 7, 8, 9, 10, 11, 12].map(
    size => par(shuffled_with_par(size, 4, 0, backward(size)))
  )
  expect dealt == [1, 2, 2, 3, 3, 3, 3, 4, 4, 4]
  expect shuffled_with_par(9, 4, 0, services[3].train) == backward(9)
}

test "every train of a length and par comes up about as often, apart from the one in the yard" {
  (size, wanted, in_yard) =
    each((3, 1, [2, 3, 1]), (4, 1, [3, 1, 4, 2]), (4, 2, [2, 1]), (6, 3, [6, 5, 4, 3, 1, 2]))
  expected = every_train(size).filter(it => par(it) == wanted and it.cars != in_yard)
  var times = Map<Train, Int>()
  for seed in 0..100 * expected.size {
    times.get_or_insert(shuffled_with_par(size, wanted, seed, train_of(in_yard)), 0) += 1
  }

  expect times.size == expected.size
  for listed in expected { expect 60 <= (times.get(listed) else 0) <= 140 }
}
