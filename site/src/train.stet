// A train, and what one lap of the yard does to it.

// This is as many cars as one branch has room for.
pub const max_cars = 12

// The cars are listed from the front. They're numbered from 1, and each number is there once.
pub type Train { pub readonly cars: List<Int> }
  claim 1 <= @cars.size <= max_cars
  claim is_numbered(@cars)

pub fn is_numbered(cars: [Int]) -> Bool {
  claim result == (is_complete(cars) and is_distinct(cars))

  for place, car in cars {
    if not (1 <= car <= cars.size) or cars[..place].has(car) or not cars.has(place + 1) {
      return false
    }
  }

  true
}

pub spec fn is_complete(cars: [Int]) -> Bool {
  every car in cars { 1 <= car <= cars.size } and every car in 1..=cars.size { cars.has(car) }
}

pub spec fn is_distinct(cars: [Int]) -> Bool {
  every back in 0..cars.size {
    every front in 0..back { cars[front] != cars[back] }
  }
}

pub fn Train.of(cars: [Int]) -> Train? {
  claim (result is not none) == (1 <= cars.size <= max_cars and is_numbered(cars))
  claim if result is some(train) { train.cars == cars }

  if not (1 <= cars.size <= max_cars and is_numbered(cars)) { return none }
  Train { cars }
}

pub fn Train.is_sorted(self) -> Bool {
  claim result == is_in_order(@cars)

  for place, car in @cars {
    if car != place + 1 { return false }
  }

  true
}

pub spec fn is_in_order(cars: [Int]) -> Bool {
  every place in 0..cars.size { cars[place] == place + 1 }
}

// Couples a car on at the back. To make room for its number, those from there up each gain one.
pub fn Train.with_last_car(self, number: Int) -> Train {
  require @cars.size < max_cars and 1 <= number <= @cars.size + 1
  claim result.cars == @cars.map(car => renumbered(car, number)) + [number]

  cars = @cars.map(car => if car < number { car } else { car + 1 }) + [number]
  prove every car in 1..=cars.size { cars.has(car) } by {
    prove car == number or @cars.has(if car < number { car } else { car - 1 })
  }

  Train { cars }
}

pub spec fn renumbered(car: Int, added: Int) -> Int {
  if car < added { car } else { car + 1 }
}

// The train that comes out of a lap in which the cars in `lefts` went left, and the rest right.
pub fn Train.after_lap(self, lefts: [Int]) -> Train {
  claim result.cars == zipped(@cars, lefts)

  // No car is lost or duplicated.
  claim is_permutation(result.cars, @cars)

  var left = List<Int>(), right = List<Int>()
  for car in @cars {
    if lefts.has(car) { left.push(car) } else { right.push(car) }
  }

  Train { cars: left + right }
}

// Each branch keeps its cars in order, and the left one goes first.
pub spec fn zipped(cars: [Int], lefts: [Int]) -> [Int] {
  cars.filter(car => lefts.has(car)) + cars.filter(car => not lefts.has(car))
}
