// What the braid shows: where every car went in every lap.
import ./lap { Side }
import ./par { par }
import ./train { Train, zipped }

// One car's way through one lap, from a place in the train to another.
pub data Strand { key car: Int, from: Int, side: Side, to: Int }

// `laps_lost` is how much this lap added to the best score that was still possible.
pub data Row { strands: List<Strand>, laps_lost: Int }

pub fn rows(start: Train, laps: [List<Int>]) -> List<Row> {
  var woven = List<Row>(), before = start
  for lefts in laps {
    after = before.after_lap(lefts)
    woven.push(Row { strands: strands(before, lefts), laps_lost: 1 + par(after) - par(before) })
    before = after
  }

  woven
}

fn strands(before: Train, lefts: [Int]) -> List<Strand> {
  claim result.size == before.cars.size

  // Both ends of a strand are the same car.
  claim every place in 0..result.size {
    strand = result[place]
    strand.from == place
      and before.cars[place] == strand.car
      and zipped(before.cars, lefts).get(strand.to) == strand.car
      and (strand.side == :left) == lefts.has(strand.car)
  }

  after = before.after_lap(lefts)
  var found = List<Strand>()
  for from, car in before.cars {
    to = after.cars.find(car) else panic("a lap loses no car")
    found.push(Strand { car, from, side: if lefts.has(car) { :left } else { :right }, to })
  }

  found
}

pub fn journey(woven: [Row], car: Int) -> List<Strand> {
  woven.flat_map(row => row.strands.filter(strand => strand.car == car))
}
