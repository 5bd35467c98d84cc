// Which cars cost a lap, and what the run would have been without them.
import ./par { Plan, after_laps, best_lefts, best_way_to_finish, laps_needed, par }
import ./train { Train, is_in_order, max_cars, zipped }

part proofs/slips

// The fewest laps that can follow this one, once the first `gone` cars have taken the branches that
// `lefts` gives them. It tries both branches for each of the others, and knows nothing of the hint.
pub spec fn fewest_laps_after(cars: [Int], lefts: [Int], gone: Int) -> Int {
  require cars.size <= max_cars
  decreases cars.size - gone

  if not (0 <= gone < cars.size) { return laps_needed(zipped(cars, lefts)) }
  min(
    fewest_laps_after(cars, lefts + [cars[gone]], gone + 1),
    fewest_laps_after(cars, lefts.filter(car => car != cars[gone]), gone + 1),
  )
}

// The branch that the car at this place took made the best finish worse.
pub spec fn costs_a_lap(cars: [Int], lefts: [Int], place: Int) -> Bool {
  fewest_laps_after(cars, lefts, place + 1) > fewest_laps_after(cars, lefts, place)
}

// Before any car has gone, a best lap is still to be had.
pub proof fn a_lap_begins_on_par(before: Train, lefts: [Int]) {
  claim fewest_laps_after(before.cars, lefts, 0) == max(par(before) - 1, 0)

  the_hint_makes_fewest(before, lefts, 0)
  no_finish_beats_fewest(before, lefts, best_lefts(before), 0)
  par.a_lap_saves_at_most_one(before, best_way_to_finish(before, before.cars[..0], lefts))
}

pub fn is_slip(before: Train, lefts: [Int], place: Int) -> Bool {
  require 0 <= place < before.cars.size
  claim result == costs_a_lap(before.cars, lefts, place)

  // A slip costs just one lap, and no car wins one back.
  claim fewest_laps_after(before.cars, lefts, place + 1)
    == fewest_laps_after(before.cars, lefts, place) + (if result { 1 } else { 0 })

  proof a_car_costs_one_lap_or_none(before, lefts, place)
  par_after(before, lefts, place + 1) > par_after(before, lefts, place)
}

// The par of the order that's made by following the hint, once the first `gone` cars have gone.
fn par_after(before: Train, lefts: [Int], gone: Int) -> Int {
  require 0 <= gone <= before.cars.size
  claim result == fewest_laps_after(before.cars, lefts, gone)

  proof the_hint_makes_fewest(before, lefts, gone)
  par(before.after_lap(best_way_to_finish(before, before.cars[..gone], lefts)))
}

// Keeps the choices in `laps` up to the first slip, and follows the hint from that car on.
pub fn par_run(start: Train, laps: [List<Int>]) -> Plan {
  claim result.size == par(start)
  claim is_in_order(after_laps(start.cars, result))
  claim every lap in 0..min(result.size, laps.size) {
    if result[..lap] == laps[..lap] {
      keeps_choices(after_laps(start.cars, laps[..lap]), laps[lap], result[lap])
    }
  }

  var plan: Plan = [], current = start
  for lap in 0..par(start) {
    invariant plan.size == lap and current.cars == after_laps(start.cars, plan)
    invariant par(current) == par(start) - lap
    invariant every done in 0..min(lap, laps.size) {
      if plan[..done] == laps[..done] {
        keeps_choices(after_laps(start.cars, laps[..done]), laps[done], plan[done])
      }
    }

    is_players = lap < laps.size and plan == laps[..lap]
    lefts = if is_players { mended(current, laps[lap]) } else { best_lefts(current) }
    current = current.after_lap(lefts)
    plan.push(lefts)
  }

  proof par.only_a_sorted_train_needs_no_laps(current)
  plan
}

// A lap with no slip is kept whole, and any other is kept up to its first.
spec fn keeps_choices(cars: [Int], lefts: [Int], kept: [Int]) -> Bool {
  (has_slip(cars, lefts, cars.size) or kept == lefts) and every place in 0..cars.size {
    has_slip(cars, lefts, place + 1) or kept.has(cars[place]) == lefts.has(cars[place])
  }
}

spec fn has_slip(cars: [Int], lefts: [Int], gone: Int) -> Bool {
  any place in 0..gone { costs_a_lap(cars, lefts, place) }
}

// The lap as it was run until its first slip, and as the hint would have finished it from there.
fn mended(before: Train, lefts: [Int]) -> List<Int> {
  claim keeps_choices(before.cars, lefts, result)
  claim laps_needed(zipped(before.cars, result)) == max(par(before) - 1, 0)

  proof a_lap_begins_on_par(before, lefts)
  for place in 0..before.cars.size {
    invariant fewest_laps_after(before.cars, lefts, place) == max(par(before) - 1, 0)

    if is_slip(before, lefts, place) {
      proof the_hint_makes_fewest(before, lefts, place)
      return best_way_to_finish(before, before.cars[..place], lefts)
    }
  }

  lefts
}
