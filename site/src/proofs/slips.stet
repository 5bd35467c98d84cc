// Why the hint finds the best finish that trying every branch would, and a slip costs just one lap.
part of slips

spec fn begin_alike(cars: [Int], lefts: [Int], other: [Int], gone: Int) -> Bool {
  every place in 0..gone { lefts.has(cars[place]) == other.has(cars[place]) }
}

proof fn no_finish_beats_fewest(before: Train, lefts: [Int], other: [Int], gone: Int) {
  require 0 <= gone <= before.cars.size and begin_alike(before.cars, lefts, other, gone)
  decreases before.cars.size - gone
  claim fewest_laps_after(before.cars, lefts, gone) <= laps_needed(zipped(before.cars, other))

  cars = before.cars
  if gone == cars.size { return }
  if other.has(cars[gone]) {
    no_finish_beats_fewest(before, lefts + [cars[gone]], other, gone + 1)
  } else {
    no_finish_beats_fewest(before, lefts.filter(car => car != cars[gone]), other, gone + 1)
  }
}

// `hinted` follows the chains from the place `asked` on, and the search has got as far as `gone`.
proof fn no_branch_beats_the_hint(
  before: Train,
  hinted: [Int],
  asked: Int,
  lefts: [Int],
  gone: Int,
) {
  require 0 <= asked <= gone <= before.cars.size and begin_alike(before.cars, hinted, lefts, asked)
  require every car in 1..=before.cars.size {
    before.cars[..asked].has(car) or par.follows_chain(before.cars, hinted, car)
  }

  decreases before.cars.size - gone
  claim laps_needed(zipped(before.cars, hinted)) <= fewest_laps_after(before.cars, lefts, gone)

  cars = before.cars
  if gone == cars.size {
    par.following_chains_is_best(before, cars[..asked], hinted, lefts)
  } else {
    no_branch_beats_the_hint(before, hinted, asked, lefts + [cars[gone]], gone + 1)
    no_branch_beats_the_hint(
      before,
      hinted,
      asked,
      lefts.filter(car => car != cars[gone]),
      gone + 1,
    )
  }
}

proof fn the_hint_makes_fewest(before: Train, lefts: [Int], gone: Int) {
  require 0 <= gone <= before.cars.size

  spec hinted = best_way_to_finish(before, before.cars[..gone], lefts)
  claim begin_alike(before.cars, lefts, hinted, gone)
  claim laps_needed(zipped(before.cars, hinted)) == fewest_laps_after(before.cars, lefts, gone)

  no_finish_beats_fewest(before, lefts, hinted, gone)
  no_branch_beats_the_hint(before, hinted, gone, lefts, gone)
}

// The best finish from before the car, with just that car changed, is still there to be had.
proof fn a_car_costs_one_lap_or_none(before: Train, lefts: [Int], place: Int) {
  require 0 <= place < before.cars.size
  claim 0
    <= fewest_laps_after(before.cars, lefts, place + 1)
      - fewest_laps_after(before.cars, lefts, place)
    <= 1

  the_hint_makes_fewest(before, lefts, place)
  the_hint_makes_fewest(before, lefts, place + 1)
  no_finish_beats_fewest(
    before,
    lefts,
    best_way_to_finish(before, before.cars[..place + 1], lefts),
    place,
  )

  (hinted, car) = (best_way_to_finish(before, before.cars[..place], lefts), before.cars[place])
  changed = if lefts.has(car) { hinted + [car] } else { hinted.filter(other => other != car) }
  par.one_car_costs_at_most_one_lap(before, hinted, changed, car)
  no_finish_beats_fewest(before, lefts, changed, place + 1)
}
