// Counts and numbers the trains of each length and par, so that even a rare one is quick to draw.
//
// Each train comes from just one shorter train, by coupling on its last car. If that car's number
// follows the end of a chain, it continues that chain. Any other number makes one chain more.
import ./par { chains_ended, chains_in, coupling_adds_a_chain_or_none, laps_to_join, par }
import ./train { Train, max_cars }

pub fn count(size: Int, wanted: Int) -> Int {
  claim every chains in 1..=size {
    if laps_to_join(chains) == wanted {
      result >= if 1 < chains < size { 2 } else { 1 }
    }
  }

  var total = 0
  for chains in 1..=size {
    if laps_to_join(chains) == wanted { total += count_with_chains(size, chains) }
  }

  total
}

// Each index gives a different train.
pub fn nth(size: Int, wanted: Int, index: Int) -> Train {
  require size <= max_cars and 0 <= index < count(size, wanted)
  claim result.cars.size == size and par(result) == wanted

  var rest = index
  for chains in 1..=size {
    if laps_to_join(chains) != wanted { continue }
    if rest < count_with_chains(size, chains) { return nth_with_chains(size, chains, rest) }
    rest -= count_with_chains(size, chains)
  }

  panic("the index is below the count")
}

// These are the Eulerian numbers.
fn count_with_chains(size: Int, chains: Int) -> Int {
  claim result >= if 1 < chains < size { 2 } else if 1 <= chains <= size { 1 } else { 0 }
  claim if result > 0 { 1 <= chains <= size }

  if not (1 <= chains <= size) { return 0 }
  if size == 1 { return 1 }
  chains * count_with_chains(size - 1, chains)
    + (size - chains + 1) * count_with_chains(size - 1, chains - 1)
}

fn nth_with_chains(size: Int, chains: Int, index: Int) -> Train {
  require size <= max_cars and 0 <= index < count_with_chains(size, chains)
  claim result.cars.size == size and chains_in(result) == chains

  if size == 1 { return Train.of([1]) else panic("one car is a train") }

  // Those whose last car continues a chain come first.
  continued = chains * count_with_chains(size - 1, chains)
  (chains_before, ways, rest) = if index < continued {
    (chains, chains, index)
  } else {
    (chains - 1, size - chains + 1, index - continued)
  }

  shorter = nth_with_chains(size - 1, chains_before, rest / ways)
  numbers = last_cars(shorter, chains)
  prove numbers.size == ways  // So each of them is picked by just one remainder.
  shorter.with_last_car(numbers[rest % ways])
}

// The numbers that can be coupled on to make a train of this many chains.
fn last_cars(shorter: Train, chains: Int) -> List<Int> {
  require shorter.cars.size < max_cars
  claim if chains == chains_in(shorter) { result.size == chains }
  claim if chains == chains_in(shorter) + 1 { result.size == shorter.cars.size + 2 - chains }
  claim every number in result { chains_in(shorter.with_last_car(number)) == chains }

  var numbers = List<Int>()
  for number in 1..=shorter.cars.size + 1 {
    invariant if chains == chains_in(shorter) { numbers.size == chains_ended(shorter, number - 1) }
    invariant if chains == chains_in(shorter) + 1 {
      numbers.size == number - 1 - chains_ended(shorter, number - 1)
    }

    proof coupling_adds_a_chain_or_none(shorter, number)
    if chains_in(shorter.with_last_car(number)) == chains { numbers.push(number) }
  }

  numbers
}
