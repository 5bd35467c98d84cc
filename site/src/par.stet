// The fewest laps that can sort a train, and a plan that takes just that many.
//
// Count up through the cars' numbers, walking back along the train. Whenever the next number is
// ahead of you, go to the front and start a new "chain". So 3 1 4 2 has the chains 1 2 and 3 4, and
// a sorted train has just one. The best that a lap can do is to join the chains in pairs.
import ./train { Train, is_in_order, renumbered, zipped }

part proofs/par

// The cars that go left in each lap.
pub type Plan = List<List<Int>>

pub spec fn after_laps(cars: [Int], laps: [List<Int>]) -> [Int] {
  if laps.is_empty() { return cars }
  zipped(after_laps(cars, laps[..laps.size - 1]), laps[laps.size - 1])
}

pub fn par(train: Train) -> Int { laps_to_join(chains_in(train)) }

pub fn chains_in(train: Train) -> Int { chain_of(train.cars, train.cars.size) + 1 }

// No way of working the switch sorts a train in fewer laps than par.
pub proof fn nothing_beats_par(start: Train, laps: [List<Int>]) {
  claim if is_in_order(after_laps(start.cars, laps)) { laps.size >= par(start) }

  each_lap_saves_at_most_one(start.cars, laps)
  sorted_means_one_chain(after_laps(start.cars, laps))
}

pub proof fn only_a_sorted_train_needs_no_laps(current: Train) {
  claim (par(current) == 0) == is_in_order(current.cars)

  sorted_means_one_chain(current.cars)
}

pub proof fn a_lap_saves_at_most_one(before: Train, lefts: [Int]) {
  claim laps_needed(zipped(before.cars, lefts)) >= par(before) - 1

  lap_keeps_cars(before.cars, lefts)
  lap_at_best_halves_chains(before.cars, lefts, before.cars.size)
}

pub proof fn laps_save_at_most_one_each(start: Train, laps: [List<Int>]) {
  claim laps_needed(after_laps(start.cars, laps)) >= par(start) - laps.size

  each_lap_saves_at_most_one(start.cars, laps)
}

// Par can always be made.
pub fn best_plan(start: Train) -> Plan {
  claim result.size == par(start)
  claim is_in_order(after_laps(start.cars, result))

  var plan: Plan = [], current = start
  for lap in 0..par(start) {
    invariant plan.size == lap and current.cars == after_laps(start.cars, plan)
    invariant par(current) == par(start) - lap

    lefts = best_lefts(current)
    current = current.after_lap(lefts)
    plan.push(lefts)
  }

  proof sorted_means_one_chain(current.cars)
  plan
}

// Sending every other chain left puts each one just ahead of the chain that continues it.
pub fn best_lefts(train: Train) -> List<Int> {
  claim laps_needed(zipped(train.cars, result)) == max(par(train) - 1, 0)

  lefts = train.cars.filter(car => chain_of(train.cars, car) % 2 == 0)
  proof alternating_halves_chains(train.cars, lefts, train.cars.size)
  proof lap_keeps_cars(train.cars, lefts)
  lefts
}

// All the cars that go left in a best lap, once those that are `gone` have taken their branches.
pub fn best_way_to_finish(train: Train, gone: [Int], gone_left: [Int]) -> List<Int> {
  claim every car in 1..=train.cars.size {
    if gone.has(car) {
      result.has(car) == gone_left.has(car)
    } else {
      follows_chain(train.cars, result, car)
    }
  }

  var lefts = List<Int>(), goes_left = true
  for car in 1..=train.cars.size {
    invariant every earlier in lefts { earlier < car }
    invariant goes_left == (car == 1 or lefts.has(car - 1))

    if gone.has(car) {
      goes_left = gone_left.has(car)
    } else if car > 1 and is_ahead(train.cars, car, car - 1) {
      goes_left = not goes_left
    }

    if goes_left { lefts.push(car) }
  }

  lefts
}

// Car 1 goes left. Any other goes the same way as the number before it, unless it starts a chain.
pub spec fn follows_chain(cars: [Int], lefts: [Int], car: Int) -> Bool {
  lefts.has(car) == (car == 1 or lefts.has(car - 1) != comes_first(cars, car, car - 1))
}

pub proof fn following_chains_is_best(before: Train, gone: [Int], lefts: [Int], other: [Int]) {
  require every car in 1..=before.cars.size {
    if gone.has(car) {
      lefts.has(car) == other.has(car)
    } else {
      follows_chain(before.cars, lefts, car)
    }
  }

  claim laps_needed(zipped(before.cars, lefts)) <= laps_needed(zipped(before.cars, other))

  lap_keeps_cars(before.cars, lefts)
  following_chains_walks_least(before.cars, lefts, other, before.cars.size)
}

// Sending one car the other way never costs more than a lap.
pub proof fn one_car_costs_at_most_one_lap(before: Train, lefts: [Int], other: [Int], car: Int) {
  require every number in before.cars { number == car or lefts.has(number) == other.has(number) }
  claim laps_needed(zipped(before.cars, other)) <= laps_needed(zipped(before.cars, lefts)) + 1

  lap_keeps_cars(before.cars, lefts)
  one_car_adds_a_short_walk(before.cars, lefts, other, car, before.cars.size)
}

// How many chains are wholly below this number.
pub spec fn chains_ended(train: Train, number: Int) -> Int {
  if number > train.cars.size {
    breaks(train.cars, train.cars.size) + 1
  } else {
    breaks(train.cars, number)
  }
}

// A car that's coupled on makes one chain more, unless a chain ends just below its number.
pub proof fn coupling_adds_a_chain_or_none(shorter: Train, number: Int) {
  require shorter.cars.size < train.max_cars and 1 <= number <= shorter.cars.size + 1

  spec continued = chains_ended(shorter, number) - chains_ended(shorter, number - 1)
  claim chains_in(shorter.with_last_car(number)) == chains_in(shorter) + 1 - continued
  claim 0 <= continued <= 1

  breaks_after_coupling(shorter.cars, number, shorter.cars.size + 1)
}

// Only the backward train has as many chains as cars.
pub proof fn most_chains_means_backward(train: Train) {
  require chains_in(train) == train.cars.size
  claim every place in 0..train.cars.size { train.cars[place] == train.cars.size - place }

  prove every place in 0..train.cars.size { train.cars[place] == train.cars.size - place } by {
    lone_cars_run_backward(train.cars, 1, train.cars.size - place)
  }
}

pub spec fn laps_needed(cars: [Int]) -> Int { laps_to_join(breaks(cars, cars.size) + 1) }

// Which chain a car is in, counting from 0.
pub fn chain_of(cars: [Int], car: Int) -> Int {
  claim result == breaks(cars, car)

  var chain = 0
  for number in 1..car {
    if is_ahead(cars, number + 1, number) { chain += 1 }
  }

  chain
}

fn is_ahead(cars: [Int], car: Int, other: Int) -> Bool {
  claim result == comes_first(cars, car, other)

  for next in cars {
    if next == other { return false }
    if next == car { return true }
  }

  false
}

// This is how many times the chains have to be halved to leave one. No train has more than 16.
pub table laps_to_join(chains: Int) -> Int {
  1     => 0
  2     => 1
  3..=4 => 2
  5..=8 => 3
  else  => 4
}
