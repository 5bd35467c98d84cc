import ./train { train_of }

pub fn roll_until(edit lap: Lap, time: Int, selected: Side) {
  while lap.elapsed < time { lap.roll(min(time - lap.elapsed, longest_step), selected) }
}

test "a car takes the branch that's selected in the very millisecond that it arrives" {
  var lap = Lap(1, train_of([2, 3, 1]))
  roll_until(edit lap, 3279, :right)
  expect lap.side_at(0) is none
  lap.roll(1, :left)
  expect lap.side_at(0) == Side.left
  roll_until(edit lap, 4099, :left)
  lap.roll(1, :right)
  expect lap.side_at(0) == Side.left and lap.side_at(1) == Side.right and lap.side_at(2) is none
}

test "the switch does nothing once the last car has passed" {
  var lap = Lap(2, train_of([2, 3, 1]))
  roll_until(edit lap, 3300, :right)
  roll_until(edit lap, 3960, :left)
  expect lap.is_unzipped()
  roll_until(edit lap, lap.duration(), :left)
  expect lap.lefts == [1] and lap.joined().cars == [1, 2, 3]
}
