// Which cars cost a lap, and what the run would have been without them.
import ./par { Plan, after_laps, best_lefts, best_way_to_finish, laps_needed, par }
import ./train { Train, is_in_order, zipped }

// The fewest laps that can follow this one, once the first `gone` cars have taken the branches that
// `lefts` gives them. It tries both branches for each of the others, and knows nothing of the hint.
pub spec fn fewest_laps_after(cars: [Int], lefts: [Int], gone: Int) -> Int {
  decreases cars.size - gone

  if not (0 <= gone < cars.size) { return laps_needed(zipped(cars, lefts)) }
  min(
    fewest_laps_after(cars, lefts + [cars[gone]], gone + 1),
    fewest_laps_after(cars, lefts.filter(car => car != cars[gone]), gone + 1),
  )
}

// The branch that the car at this place took made the best finish worse.
pub spec fn costs_a_lap(cars: [Int], lefts: [Int], place: Int) -> Bool {
  fewest_laps_after(cars, lefts, place + 1) > fewest_laps_after(cars, lefts, place)
}

pub fn is_slip(before: Train, lefts: [Int], place: Int) -> Bool {
  require 0 <= place < before.cars.size
  claim result == costs_a_lap(before.cars, lefts, place)

  par_after(before, lefts, place + 1) > par_after(before, lefts, place)
}

// The par of the order that's made by following the hint, once the first `gone` cars have gone.
fn par_after(before: Train, lefts: [Int], gone: Int) -> Int {
  require 0 <= gone <= before.cars.size
  claim result == fewest_laps_after(before.cars, lefts, gone)

  par(before.after_lap(best_way_to_finish(before, before.cars[..gone], lefts)))
}

// Keeps the choices in `laps` up to the first slip, and follows the hint from that car on.
pub fn par_run(start: Train, laps: [List<Int>]) -> Plan {
  claim result.size == par(start)
  claim is_in_order(after_laps(start.cars, result))
  claim every lap in 0..min(result.size, laps.size) {
    if result[..lap] == laps[..lap] {
      keeps_choices(after_laps(start.cars, laps[..lap]), laps[lap], result[lap])
    }
  }

  var plan: Plan = [], current = start
  for lap in 0..par(start) {
    is_players = lap < laps.size and plan == laps[..lap]
    lefts = if is_players { mended(current, laps[lap]) } else { best_lefts(current) }
    current = current.after_lap(lefts)
    plan.push(lefts)
  }

  plan
}

// A lap with no slip is kept whole, and any other is kept up to its first.
spec fn keeps_choices(cars: [Int], lefts: [Int], kept: [Int]) -> Bool {
  (has_slip(cars, lefts, cars.size) or kept == lefts) and every place in 0..cars.size {
    has_slip(cars, lefts, place + 1) or kept.has(cars[place]) == lefts.has(cars[place])
  }
}

spec fn has_slip(cars: [Int], lefts: [Int], gone: Int) -> Bool {
  any place in 0..gone { costs_a_lap(cars, lefts, place) }
}

// The lap as it was run until its first slip, and as the hint would have finished it from there.
fn mended(before: Train, lefts: [Int]) -> List<Int> {
  claim keeps_choices(before.cars, lefts, result)
  claim laps_needed(zipped(before.cars, result)) == max(par(before) - 1, 0)

  for place in 0..before.cars.size {
    if is_slip(before, lefts, place) {
      return best_way_to_finish(before, before.cars[..place], lefts)
    }
  }

  lefts
}
