// The trains that there are to sort: ten with names, one for each day, and any other shuffle.
import random
import time
import ./census
import ./par { chains_in, most_chains_means_backward, only_a_sorted_train_needs_no_laps, par }
import ./train { Train, max_cars }

part proofs/timetable

pub data Service { key name: Text, train: Train, advice: Text }

const plain_advice = "Get the cars in order, with 1 at the front."

pub const services: List<Service> = [
  service(
    "First Stitch",
    [3, 1, 4, 2],
    "Get the cars in order. The left branch leaves first, so hold for cars 1 and 2.",
  ),
  service(
    "The Milk Run",
    [4, 1, 5, 2, 6, 7, 3],
    "Two chains are tangled here, 1 2 3 and 4 5 6 7. Pull them apart.",
  ),
  service(
    "Double Seam",
    [3, 5, 1, 4, 2],
    "The chains are 1 2, then 3 4, then 5. Join two now, and the third next lap.",
  ),
  service(
    "The Branch Line",
    [7, 3, 1, 5, 6, 2, 4],
    "There are four chains. Send the first and third left, and they join in pairs.",
  ),
  service(
    "The Night Mail",
    [9, 7, 3, 1, 4, 10, 5, 6, 2, 8],
    "Count up from 1. A new chain starts when the next number is nearer the front.",
  ),
  service(
    "Herringbone",
    [5, 2, 4, 7, 1, 6, 3],
    "A good lap can look like a mess. Pause between laps if you need to think.",
  ),
  service(
    "Inside Out",
    [8, 7, 6, 5, 4, 3, 2, 1],
    "In a backward train, every car is a chain of its own.",
  ),
  service(
    "The Long Haul",
    [4, 1, 8, 11, 6, 3, 7, 5, 2, 10, 9],
    "Seven chains can become four, then two, then one.",
  ),
  service(
    "Tight Fit",
    [8, 5, 10, 12, 4, 2, 9, 7, 6, 3, 11, 1],
    "Eight chains in three laps leaves no room for a slip.",
  ),
  service(
    "The Great Snarl",
    [10, 7, 12, 6, 2, 5, 4, 9, 3, 11, 8, 1],
    "No train in this yard needs more laps than this one.",
  ),
]

fn service(name: Str, cars: [Int], advice: Str) -> Service {
  Service { name, train: Train.of(cars) else panic("{name} isn't a train"), advice }
}

pub fn service_for(wanted: Train, today: time.Date) -> Service {
  if services.first_where(it => it.train == wanted) is some(found) { return found }
  name = if wanted == daily(today) { "Today's Train" } else { "A Special" }
  Service { name, train: wanted, advice: plain_advice }
}

// The named train that comes after this one, if there is one.
pub fn after(current: Train) -> Train? {
  index = try services.find_where(it => it.train == current)
  (try services.get(index + 1)).train
}

pub type ShuffleSize = Int where 3 <= it <= max_cars

pub fn shuffled(size: ShuffleSize, seed: Int, unlike: Train? = none) -> Train {
  claim result.cars.size == size
  claim not result.is_sorted() and unlike != result

  var cars = List.filled_by(size, place => place + 1), rng = random.new(seed)
  loop {
    rng.shuffle(edit cars)
    drawn = Train.of(cars) else panic("a shuffle loses no car")
    if not drawn.is_sorted() and unlike != drawn { return drawn }
  }
}

pub const max_par = 4

pub type ShufflePar = Int where 1 <= it <= max_par

// If there's no train to deal with the par that's wanted, this takes the highest lower par.
pub fn shuffled_with_par(size: ShuffleSize, wanted: ShufflePar, seed: Int, unlike: Train) -> Train {
  claim result.cars.size == size and 1 <= par(result) <= wanted
  claim not result.is_sorted() and unlike != result

  // No train that could have been dealt comes nearer to what was wanted.
  claim every other: Train {
    if other.cars.size == size and other != unlike and par(other) <= wanted {
      par(other) <= par(result)
    }
  }

  var dealt_par: Int = wanted, rng = random.new(seed)
  while not can_deal(size, dealt_par, unlike) { dealt_par -= 1 }

  loop {
    drawn = census.nth(size, dealt_par, rng.below(census.count(size, dealt_par)))
    proof only_a_sorted_train_needs_no_laps(drawn)
    if drawn != unlike { return drawn }
  }
}

fn can_deal(size: ShuffleSize, wanted: Int, unlike: Train) -> Bool {
  require wanted >= 1
  claim if wanted == 1 { result }
  claim every other: Train {
    if other.cars.size == size and other != unlike and par(other) == wanted { result }
  } by {
    if chains_in(other) == other.cars.size { most_chains_means_backward(other) }
    if chains_in(unlike) == unlike.cars.size { most_chains_means_backward(unlike) }
  }

  ruled_out = if unlike.cars.size == size and par(unlike) == wanted { 1 } else { 0 }
  census.count(size, wanted) > ruled_out
}

pub fn daily(date: time.Date) -> Train { shuffled(10, date.day_number()) }

// A train as it's written in a link, such as "3-1-4-2".
pub fn code(written: Train) -> Text { written.cars.map(car => "{car}").join("-") }

// Two trains never share a link or a score.
pub proof fn codes_differ(one: Train, other: Train) {
  claim one == other or code(one) != code(other)

  numbers_read_back(one.cars)
  numbers_read_back(other.cars)
}

// A train that's already in order is refused, since there'd be nothing to play.
pub fn from_code(text: Str) -> Train? {
  claim if result is some(found) { not found.is_sorted() }

  var cars = List<Int>()
  for word in text.split('-') { cars.push(try word.to_int()) }

  found = try Train.of(cars)
  if found.is_sorted() { none } else { found }
}
