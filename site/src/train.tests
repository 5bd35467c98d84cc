import random

pub fn train_of(cars: [Int]) -> Train { Train.of(cars) else panic("that isn't a train") }

pub type Length = Int where 1 <= it <= max_cars

pub fn any_train(length: Length, seed: u32) -> Train {
  var cars = List.filled_by(length, place => place + 1), rng = random.new(seed)
  rng.shuffle(edit cars)
  train_of(cars)
}

// This puts the highest number in each place of each shorter train.
pub fn every_train(length: Int) -> List<Train> {
  if length == 1 { return [train_of([1])] }
  every_train(length - 1).flat_map(shorter => {
    List.filled_by(length, at => train_of(shorter.cars[..at] + [length] + shorter.cars[at..]))
  })
}

test "a train has each number from 1 just once" {
  expect Train.of([2, 3, 1]) is not none
  expect Train.of([]) is none
  expect Train.of([1, 1, 2]) is none
  expect Train.of([0, 1, 2]) is none
  expect Train.of([1, 2, 4]) is none
}

test "a train has to fit on one branch" {
  expect Train.of(List.filled_by(12, place => place + 1)) is not none
  expect Train.of(List.filled_by(13, place => place + 1)) is none
}

test "the branches keep their order, and join left before right" {
  expect train_of([5, 2, 4, 1, 3]).after_lap([1, 2]).cars == [2, 1, 5, 4, 3]
}

test "sending every car the same way changes nothing" (length: Length, seed: u32) {
  train = any_train(length, seed)
  expect train.after_lap([]) == train
  expect train.after_lap(train.cars) == train
}

test "a train is sorted when it counts up from the front" {
  expect train_of([1, 2, 3]).is_sorted()
  expect not train_of([3, 2, 1]).is_sorted()
  expect not train_of([1, 3, 2]).is_sorted()
}

test "a car that's coupled on goes last, and the higher numbers make room for it" {
  expect train_of([3, 1, 2]).with_last_car(2).cars == [4, 1, 3, 2]
  expect train_of([3, 1, 2]).with_last_car(4).cars == [3, 1, 2, 4]
}
