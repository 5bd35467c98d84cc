// One lap as it happens: when each car reaches the switch, and which way it goes. Times are in
// milliseconds from the start of the lap.
import ./train { Train, max_cars }

pub type Side = left | right

// The time from one car to the next, for each lap. The shift is over after the last of them.
const beats = [820, 660, 540, 450, 400, 370, 350, 335, 325, 320]

pub const max_laps = 10

// A lap begins with the first car this many beats from the switch.
pub const approach_beats = 4

// From the last car's passing the switch to the start of the next lap.
pub const return_time = 5600

pub type LapNumber = Int where 1 <= it <= max_laps

// Time moves on by at most this much at once, so a stalled screen can't rush cars past the player.
pub const longest_step = 250

pub type Step = Int where 0 <= it <= longest_step

pub fn beat(number: LapNumber) -> Int {
  claim longest_step < result < 1000

  beats[number - 1]
}

pub proof fn each_lap_is_faster(earlier: LapNumber, later: LapNumber) {
  claim if earlier < later { beat(later) < beat(earlier) }
}

pub proof fn cars_keep_to_the_beat(number: LapNumber) {
  claim every place in 1..max_cars {
    arrival(number, place) - arrival(number, place - 1) == beat(number)
  }
}

// When the front wheels of the car at this place in the train reach the switch.
pub fn arrival(number: LapNumber, place: Int) -> Int {
  require 0 <= place < max_cars

  // Even on the fastest lap, the player has over a second to get ready.
  claim result > 1000

  (approach_beats + place) * beat(number)
}

pub type Lap {
  pub readonly number: LapNumber,
  pub readonly train: Train,
  pub readonly elapsed: Int,
  // How many cars have reached the switch, and which of those went left.
  pub readonly passed: Int = 0,
  pub readonly lefts: List<Int> = [],
}
  claim 0 <= @passed <= @train.cars.size and @elapsed >= 0
  // A car is given its branch just when its front wheels reach the switch.
  claim every place in 0..@train.cars.size {
    (place < @passed) == (arrival(@number, place) <= @elapsed)
  }
  claim every place in @passed..@train.cars.size { not @lefts.has(@train.cars[place]) }

pub fn Lap.new(number: LapNumber, take train: Train, elapsed: Step = 0) -> Lap {
  claim result.number == number and result.train == train and result.passed == 0

  Lap { number, train, elapsed }
}

// The branch that the car at this place took, or none if it hasn't reached the switch.
pub fn Lap.side_at(self, place: Int) -> Side? {
  require place >= 0
  claim (result is none) == (place >= @passed)
  claim if result is some(side) { (side == :left) == @lefts.has(@train.cars[place]) }

  if place >= @passed { return none }
  if @lefts.has(@train.cars[place]) { :left } else { :right }
}

// Rolls the train on, with the switch set to `selected` for the whole of the step.
pub fn Lap.roll(edit self, step: Step, selected: Side) {
  claim @elapsed == old @elapsed + step and @number == old @number and @train == old @train
  claim every place in 0..@train.cars.size {
    if old @elapsed < arrival(@number, place) <= @elapsed {
      @side_at(place) == selected
    } else {
      @side_at(place) == (old self).side_at(place)
    }
  }

  // Throwing the switch never pulls a car off the branch that it's already on.
  claim every place in 0..old @passed { @side_at(place) == (old self).side_at(place) }

  @elapsed += step

  // A step is shorter than any beat, so at most one car arrives in it.
  if @passed < @train.cars.size and arrival(@number, @passed) <= @elapsed {
    if selected == :left { @lefts.push(@train.cars[@passed]) }
    @passed += 1
  }
}

pub fn Lap.is_unzipped(self) -> Bool { @passed == @train.cars.size }

pub fn Lap.last_arrival(self) -> Int { arrival(@number, @train.cars.size - 1) }

pub fn Lap.duration(self) -> Int { @last_arrival() + return_time }

// The train that this lap makes, if any cars that are still to come go right.
pub fn Lap.joined(self) -> Train { @train.after_lap(@lefts) }
