// What the braid shows: where every car went in every lap.
import ./lap { Side }
import ./par { after_laps, laps_needed, par }
import ./slips { costs_a_lap, fewest_laps_after, is_slip }
import ./train { Train, is_in_order, zipped }

// One car's way through one lap, from a place in the train to another.
pub data Strand { key car: Int, from: Int, side: Side, to: Int, is_slip: Bool }

// `laps_lost` is how much this lap added to the best finish.
pub data Row { strands: List<Strand>, laps_lost: Int }

pub fn rows(start: Train, laps: [List<Int>]) -> List<Row> {
  claim result.size == laps.size
  claim every lap in 0..laps.size {
    shows_lap(result[lap], after_laps(start.cars, laps[..lap]), laps[lap])
  }

  // No thread is broken, or turns into another car's, where one lap meets the next.
  claim every lap in 1..result.size {
    every strand in result[lap - 1].strands {
      result[lap].strands.get(strand.to) is some(next)
        and next.car == strand.car
        and next.from == strand.to
    }
  }

  // The losses explain the whole score. None is negative, which the braid would leave out.
  claim every row in result { 0 <= row.laps_lost }
  claim if is_in_order(after_laps(start.cars, laps)) {
    result.sum(row => row.laps_lost) == laps.size - par(start)
  }

  // The slips explain each loss, in any lap that had something to sort.
  claim every lap in 0..laps.size {
    is_in_order(after_laps(start.cars, laps[..lap]))
      or result[lap].strands.count(strand => strand.is_slip) == result[lap].laps_lost
  }

  var woven = List<Row>(), before = start
  for done, lefts in laps {
    invariant woven.size == done and before.cars == after_laps(start.cars, laps[..done])
    invariant every lap in 0..done {
      shows_lap(woven[lap], after_laps(start.cars, laps[..lap]), laps[lap])
    }

    invariant every lap in 0..done {
      is_in_order(after_laps(start.cars, laps[..lap]))
        or woven[lap].strands.count(strand => strand.is_slip) == woven[lap].laps_lost
    }

    invariant woven.sum(row => row.laps_lost) == done + par(before) - par(start)

    after = before.after_lap(lefts)
    woven.push(Row { strands: strands(before, lefts), laps_lost: 1 + par(after) - par(before) })
    before = after
  }

  proof par.only_a_sorted_train_needs_no_laps(before)
  woven
}

spec fn shows_lap(row: Row, before: [Int], lefts: [Int]) -> Bool {
  traces_lap(row.strands, before, lefts)
    and row.laps_lost == 1 + laps_needed(zipped(before, lefts)) - laps_needed(before)
}

// Each car has one strand, which takes its branch, and both ends of it are that car.
spec fn traces_lap(found: [Strand], before: [Int], lefts: [Int]) -> Bool {
  found.size == before.size and every place in 0..found.size {
    strand = found[place]
    strand.from == place
      and before[place] == strand.car
      and zipped(before, lefts).get(strand.to) == strand.car
      and (strand.side == :left) == lefts.has(strand.car)
      and strand.is_slip == costs_a_lap(before, lefts, place)
  }
}

fn strands(before: Train, lefts: [Int]) -> List<Strand> {
  claim traces_lap(result, before.cars, lefts)
  claim result.count(strand => strand.is_slip)
    == laps_needed(zipped(before.cars, lefts)) - max(par(before) - 1, 0)

  proof slips.a_lap_begins_on_par(before, lefts)
  after = before.after_lap(lefts)
  var found = List<Strand>()
  for from, car in before.cars {
    invariant found.count(strand => strand.is_slip)
      == fewest_laps_after(before.cars, lefts, from) - max(par(before) - 1, 0)

    to = after.cars.find(car) else panic("a lap loses no car")
    side = if lefts.has(car) { Side.left } else { Side.right }
    found.push(Strand { car, from, side, to, is_slip: is_slip(before, lefts, from) })
  }

  found
}

pub fn journey(woven: [Row], car: Int) -> List<Strand> {
  claim if every row in woven {
    any strand in row.strands { strand.car == car }
  } {
    result.size == woven.size and every lap in 0..woven.size {
      result[lap].car == car and woven[lap].strands.has(result[lap])
    }
  }

  woven.filter_map(row => row.strands.first_where(strand => strand.car == car))
}
