// Why par is the true minimum. It all rests on `order_after_lap`, which says which of two cars is
// ahead after a lap.
part of par

spec fn is_train(cars: [Int]) -> Bool {
  1 <= cars.size <= train.max_cars and train.is_complete(cars) and train.is_distinct(cars)
}

spec fn comes_first(cars: [Int], car: Int, other: Int) -> Bool {
  if cars.is_empty() or cars[0] == other { return false }
  cars[0] == car or comes_first(cars[1..], car, other)
}

// How many new chains are started in counting from 1 up to `car`.
spec fn breaks(cars: [Int], car: Int) -> Int {
  decreases car
  claim 0 <= result <= max(car - 1, 0)

  if car <= 1 { return 0 }
  breaks(cars, car - 1) + (if comes_first(cars, car, car - 1) { 1 } else { 0 })
}

proof fn lap_keeps_cars(cars: [Int], lefts: [Int]) {
  require is_train(cars)
  claim is_train(zipped(cars, lefts)) and zipped(cars, lefts).size == cars.size

  permutation_partition(cars, car => lefts.has(car), car => not lefts.has(car))
}

proof fn order_in_joined(front: [Int], back: [Int], a: Int, b: Int) {
  claim comes_first(front + back, a, b)
    == if front.has(a) or front.has(b) { comes_first(front, a, b) } else { comes_first(back, a, b) }

  if not front.is_empty() { order_in_joined(front[1..], back, a, b) }
}

proof fn order_in_branch(cars: [Int], is_sent: fn(Int) -> Bool, a: Int, b: Int) {
  require a != b
  claim comes_first(cars.filter(is_sent), a, b)
    == (is_sent(a) and if is_sent(b) { comes_first(cars, a, b) } else { cars.has(a) })

  if not cars.is_empty() { order_in_branch(cars[1..], is_sent, a, b) }
}

// Two cars that take the same branch stay in order. Otherwise the one that went left is ahead.
proof fn order_after_lap(cars: [Int], lefts: [Int], a: Int, b: Int) {
  require a != b and cars.has(a) and cars.has(b)
  claim comes_first(zipped(cars, lefts), a, b)
    == if lefts.has(a) == lefts.has(b) { comes_first(cars, a, b) } else { lefts.has(a) }

  order_in_joined(cars.filter(car => lefts.has(car)), cars.filter(car => not lefts.has(car)), a, b)
  order_in_branch(cars, car => lefts.has(car), a, b)
  order_in_branch(cars, car => not lefts.has(car), a, b)
}

// A break is only mended where the count crosses from the left branch to the right. To cross that
// way again it has to cross back, which makes a break.
proof fn lap_at_best_halves_chains(cars: [Int], lefts: [Int], car: Int) {
  require is_train(cars) and 1 <= car <= cars.size
  claim breaks(cars, car)
    <= 2 * breaks(zipped(cars, lefts), car) + (if lefts.has(car) { 0 } else { 1 })

  if car > 1 {
    lap_at_best_halves_chains(cars, lefts, car - 1)
    order_after_lap(cars, lefts, car, car - 1)
  }
}

proof fn alternating_halves_chains(cars: [Int], lefts: [Int], car: Int) {
  require is_train(cars) and 1 <= car <= cars.size
  require every other in 1..=cars.size { lefts.has(other) == (breaks(cars, other) % 2 == 0) }
  claim breaks(zipped(cars, lefts), car) == breaks(cars, car) / 2

  if car > 1 {
    alternating_halves_chains(cars, lefts, car - 1)
    order_after_lap(cars, lefts, car, car - 1)
  }
}

// How many branches are left behind in counting from 1 up to `car` along the joined train.
spec fn branches_walked(cars: [Int], lefts: [Int], car: Int) -> Int {
  2 * breaks(zipped(cars, lefts), car) + (if lefts.has(car) { 0 } else { 1 })
}

proof fn following_chains_walks_least(cars: [Int], lefts: [Int], other: [Int], car: Int) {
  require is_train(cars) and 1 <= car <= cars.size
  require every number in 1..=cars.size {
    lefts.has(number) == other.has(number) or follows_chain(cars, lefts, number)
  }

  claim branches_walked(cars, lefts, car) <= branches_walked(cars, other, car)

  if car > 1 {
    following_chains_walks_least(cars, lefts, other, car - 1)
    order_after_lap(cars, lefts, car, car - 1)
    order_after_lap(cars, other, car, car - 1)
  }
}

// Moving one car changes just the step to it and the step from it, each by at most one branch.
proof fn one_car_adds_a_short_walk(cars: [Int], lefts: [Int], other: [Int], moved: Int, car: Int) {
  require is_train(cars) and 1 <= car <= cars.size
  require every number in cars { number == moved or lefts.has(number) == other.has(number) }
  claim branches_walked(cars, other, car) - branches_walked(cars, lefts, car)
    <= if car < moved { 0 } else if car == moved { 1 } else { 2 }

  if car > 1 {
    one_car_adds_a_short_walk(cars, lefts, other, moved, car - 1)
    order_after_lap(cars, lefts, car, car - 1)
    order_after_lap(cars, other, car, car - 1)
  }
}

proof fn each_lap_saves_at_most_one(cars: [Int], laps: [List<Int>]) {
  require is_train(cars)
  claim is_train(after_laps(cars, laps))
  claim laps_needed(cars) <= laps.size + laps_needed(after_laps(cars, laps))

  if laps.is_empty() { return }
  (earlier, last) = (laps[..laps.size - 1], laps[laps.size - 1])
  each_lap_saves_at_most_one(cars, earlier)
  before = after_laps(cars, earlier)
  lap_keeps_cars(before, last)
  lap_at_best_halves_chains(before, last, before.size)
}

proof fn order_follows_places(cars: [Int], i: Int, j: Int) {
  require train.is_distinct(cars) and 0 <= i < cars.size and 0 <= j < cars.size
  claim comes_first(cars, cars[i], cars[j]) == (i < j)

  if i > 0 and j > 0 { order_follows_places(cars[1..], i - 1, j - 1) }
}

// In a chain, the places go up at least as fast as the numbers.
proof fn chain_spreads_out(cars: [Int], low: Int, high: Int) {
  require is_train(cars) and 1 <= low <= high <= cars.size and breaks(cars, high) == 0
  claim place_of(cars, high) - place_of(cars, low) >= high - low and breaks(cars, low) == 0

  if low < high {
    chain_spreads_out(cars, low, high - 1)
    order_follows_places(cars, place_of(cars, high), place_of(cars, high - 1))
  }
}

// If every car starts a chain, the places go down at least as fast as the numbers go up.
proof fn lone_cars_run_backward(cars: [Int], low: Int, high: Int) {
  require is_train(cars) and 1 <= low <= high <= cars.size and breaks(cars, high) == high - 1
  claim place_of(cars, low) - place_of(cars, high) >= high - low and breaks(cars, low) == low - 1

  if low < high {
    lone_cars_run_backward(cars, low, high - 1)
    order_follows_places(cars, place_of(cars, high), place_of(cars, high - 1))
  }
}

spec fn place_of(cars: [Int], car: Int) -> Int { cars.find(car) else cars.size }

proof fn sorted_has_no_breaks(cars: [Int], car: Int) {
  require is_train(cars) and is_in_order(cars) and 1 <= car <= cars.size
  claim breaks(cars, car) == 0

  if car > 1 { sorted_has_no_breaks(cars, car - 1) }
}

proof fn sorted_means_one_chain(cars: [Int]) {
  require is_train(cars)
  claim is_in_order(cars) == (breaks(cars, cars.size) == 0)

  if is_in_order(cars) { sorted_has_no_breaks(cars, cars.size) }
  if breaks(cars, cars.size) == 0 {
    prove every place in 0..cars.size { cars[place] == place + 1 } by {
      chain_spreads_out(cars, place + 1, cars.size)
      chain_spreads_out(cars, 1, place + 1)
    }
  }
}

spec fn coupled(cars: [Int], number: Int) -> [Int] {
  cars.map(car => renumbered(car, number)) + [number]
}

// The car that's coupled on is behind all the others, and they keep their order.
proof fn order_after_coupling(cars: [Int], number: Int, a: Int, b: Int) {
  require cars.has(a)

  spec (longer, new_a) = (coupled(cars, number), renumbered(a, number))
  claim comes_first(longer, new_a, renumbered(b, number)) == comes_first(cars, a, b)
  claim comes_first(longer, new_a, number) and not comes_first(longer, number, new_a)

  if cars[0] != a { order_after_coupling(cars[1..], number, a, b) }
}

proof fn breaks_after_coupling(cars: [Int], number: Int, car: Int) {
  require is_train(cars) and 1 <= number <= cars.size + 1 and 1 <= car <= cars.size + 1
  claim breaks(coupled(cars, number), car)
    == if car < number {
      breaks(cars, car)
    } else if car == number or (number > 1 and comes_first(cars, number, number - 1)) {
      breaks(cars, car - 1)
    } else {
      breaks(cars, car - 1) + 1
    }

  if car <= 1 { return }
  breaks_after_coupling(cars, number, car - 1)
  if car < number {
    order_after_coupling(cars, number, car, car - 1)
  } else {
    order_after_coupling(cars, number, car - 1, car - 2)
  }
}
