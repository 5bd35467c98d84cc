// Which cars cost a lap.
import ./par { best_way_to_finish, laps_needed, par }
import ./train { Train, zipped }

// The fewest laps that can follow this one, once the first `gone` cars have taken the branches that
// `lefts` gives them. It tries both branches for each of the others, and knows nothing of the hint.
pub spec fn fewest_laps_after(cars: [Int], lefts: [Int], gone: Int) -> Int {
  decreases cars.size - gone

  if not (0 <= gone < cars.size) { return laps_needed(zipped(cars, lefts)) }
  min(
    fewest_laps_after(cars, lefts + [cars[gone]], gone + 1),
    fewest_laps_after(cars, lefts.filter(car => car != cars[gone]), gone + 1),
  )
}

// The branch that the car at this place took made the best finish worse.
pub spec fn costs_a_lap(cars: [Int], lefts: [Int], place: Int) -> Bool {
  fewest_laps_after(cars, lefts, place + 1) > fewest_laps_after(cars, lefts, place)
}

pub fn is_slip(before: Train, lefts: [Int], place: Int) -> Bool {
  require 0 <= place < before.cars.size
  claim result == costs_a_lap(before.cars, lefts, place)

  par_after(before, lefts, place + 1) > par_after(before, lefts, place)
}

// The par of the order that's made by following the hint, once the first `gone` cars have gone.
fn par_after(before: Train, lefts: [Int], gone: Int) -> Int {
  require 0 <= gone <= before.cars.size
  claim result == fewest_laps_after(before.cars, lefts, gone)

  par(before.after_lap(best_way_to_finish(before, before.cars[..gone], lefts)))
}
