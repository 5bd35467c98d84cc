// A whole attempt at one train, lap after lap until it's sorted or the shift is over.
import ./lap { Lap, LapNumber, Side, Step, arrival, max_laps, return_time }
import ./par { Plan, after_laps, best_way_to_finish, par }
import ./train { Train, is_in_order, zipped }

pub type Run {
  pub readonly start: Train,
  // A lap is added here, and `order` follows it, as soon as its last car passes the switch.
  pub readonly laps: Plan = [],
  pub readonly order: Train,
  pub readonly lap: Lap,
  // Either of these keeps the run from being saved or earning stars.
  pub readonly had_hint: Bool = false,
  pub readonly paused_while_crossing: Bool = false,
  // The laps before this one were kept from an earlier run, which makes this one practice.
  pub readonly first_lap: LapNumber = 1,
}
  claim @first_lap <= @lap.number
  claim @order.cars == after_laps(@start.cars, @laps)
  // However long it goes on, no car is lost or duplicated.
  claim is_permutation(@order.cars, @start.cars)
  claim if @lap.is_unzipped() {
    @laps.size == @lap.number and @laps.last() == @lap.lefts
  } else {
    @laps.size == @lap.number - 1 and @lap.train == @order
  }
  // A train that has been sorted is never sent round again.
  claim every done in 1..@lap.number { not is_in_order(after_laps(@start.cars, @laps[..done])) }
  // Each lap is run by the train that the laps before it made.
  claim @lap.train.cars == after_laps(@start.cars, @laps[..@lap.number - 1])
  // A train that has another lap to run never waits for it.
  claim @is_coming_home() or @lap.elapsed < end_of(@lap)

pub fn Run.new(start: Train) -> Run {
  claim result.start == start and result.laps.is_empty() and result.lap.elapsed == 0
  claim not result.had_hint and not result.paused_while_crossing and result.first_lap == 1

  Run { start, order: start, lap: Lap(1, start) }
}

// A new run that keeps this one's earlier laps, and waits at the start of the given one.
pub fn Run.back_to(self, number: LapNumber) -> Run {
  require number <= @lap.number
  claim result.start == @start and result.laps == @laps[..number - 1]
  claim result.lap.train.cars == after_laps(@start.cars, @laps[..number - 1])
  claim result.lap.number == number and result.lap.elapsed == 0 and result.lap.passed == 0
  claim not result.had_hint and not result.paused_while_crossing and result.first_lap == number

  // Going back to the first lap is just starting over.
  claim if number == 1 { result == Run(@start) }

  kept = @laps[..number - 1]
  var order = @start
  for lefts in kept { order = order.after_lap(lefts) }

  Run { start: @start, laps: kept, order, lap: Lap(number, order), first_lap: number }
}

// The latest lap in which a car has taken its branch.
pub fn Run.lap_to_redo(self) -> LapNumber? {
  claim (result is none) == @is_untouched()
  claim if result is some(number) {
    number <= @lap.number and number == @laps.size + (if @is_crossing() { 1 } else { 0 })
  }

  if @lap.passed > 0 { @lap.number } else { LapNumber.of(@lap.number - 1) }
}

pub fn Run.roll(edit self, step: Step, selected: Side) {
  claim @start == old @start and @first_lap == old @first_lap
  claim @had_hint == old @had_hint and @paused_while_crossing == old @paused_while_crossing

  // What has been done is never rewritten.
  claim @laps[..old @laps.size] == old @laps

  // A lap isn't cut short, and the cars that reach the switch go the way that the player chose.
  claim if not (old @lap).is_unzipped() {
    @lap.number == old @lap.number
      and @lap.elapsed == old @lap.elapsed + step
      and every place in old @lap.passed..@lap.passed { @lap.side_at(place) == selected }
  }

  // A car keeps its branch until the lap is over.
  claim if @lap.number == old @lap.number {
    @lap.train == old @lap.train
      and every place in 0..old @lap.passed { @lap.side_at(place) == (old @lap).side_at(place) }
  }

  // The next lap starts just as this one ends, with the joined train and no branch chosen yet.
  spec clock = old @lap.elapsed + step
  claim if (old self).is_over() {
    identical(self, old self)
  } else if clock < end_of(old @lap) or (old self).is_coming_home() {
    @lap.number == old @lap.number and @lap.elapsed == clock
  } else {
    @lap.number == old @lap.number + 1
      and @lap.elapsed == clock - end_of(old @lap)
      and @lap.train.cars == zipped(old @lap.train.cars, old @lap.lefts)
      and @lap.passed == 0
  }

  if @is_over() { return }
  (was_unzipped, was_coming_home) = (@lap.is_unzipped(), @is_coming_home())
  @lap.roll(step, selected)
  if @lap.is_unzipped() and not was_unzipped {
    @laps.push(@lap.lefts)
    @order = @lap.joined()
  }

  overrun = @lap.elapsed - @lap.duration()
  if overrun >= 0 and not was_coming_home {
    @lap = Lap(@lap.number + 1, @order, elapsed: min(overrun, step))
  }
}

pub fn Run.note_hint(edit self) {
  claim identical(self, Run { ..old self, had_hint: true })

  @had_hint = true
}

pub fn Run.note_pause(edit self) {
  claim @paused_while_crossing == (old @paused_while_crossing or @is_crossing())
  claim identical(self, Run { ..old self, paused_while_crossing: @paused_while_crossing })

  if @is_crossing() { @paused_while_crossing = true }
}

pub fn Run.is_practice(self) -> Bool { @first_lap > 1 }

pub fn Run.is_unaided(self) -> Bool {
  not @had_hint and not @paused_while_crossing and not @is_practice()
}

// The lap's first car has taken its branch, and its last hasn't.
pub fn Run.is_crossing(self) -> Bool {
  claim result == (arrival(@lap.number, 0) <= @lap.elapsed < @lap.last_arrival())

  @lap.passed > 0 and not @lap.is_unzipped()
}

// No car has reached the switch yet.
pub fn Run.is_untouched(self) -> Bool { @laps.is_empty() and @lap.passed == 0 }

// The result is settled, and the train only has to finish this lap.
pub fn Run.is_coming_home(self) -> Bool {
  claim result == (@laps.size == @lap.number and (is_in_order(@order.cars) or @laps.size == 10))

  @lap.is_unzipped() and (@order.is_sorted() or @lap.number == max_laps)
}

pub fn Run.is_over(self) -> Bool {
  claim result == (@is_coming_home() and @lap.elapsed >= end_of(@lap))

  // Nobody is stopped with a jumbled train until they've had all ten of their laps.
  claim if result and @laps.size < 10 { is_in_order(after_laps(@start.cars, @laps)) }

  @is_coming_home() and @lap.elapsed >= @lap.duration()
}

// A lap ends a fixed time after its last car has reached the switch.
spec fn end_of(current: Lap) -> Int {
  arrival(current.number, current.train.cars.size - 1) + return_time
}

// The score, once the train is sorted.
pub fn Run.laps_over_par(self) -> Int? {
  claim (result is not none) == @order.is_sorted()
  claim if result is some(over) { over >= 0 and @laps.size == par(@start) + over }

  if not @order.is_sorted() { return none }
  proof par.nothing_beats_par(@start, @laps)
  @laps.size - par(@start)
}

// The fewest laps that the whole run can still take, given every car that has taken its branch. It
// ignores the limit of ten.
pub fn Run.best_finish(self) -> Int {
  if @order.is_sorted() { @laps.size } else { @laps.size + 1 + par(@forecast(@hint())) }
}

// What the best finish was when the train was last whole, before any car of `order` took a branch.
pub fn Run.best_finish_before_crossing(self) -> Int { @laps.size + par(@order) }

// Par was in reach when this crossing began, and a slip since has lost it.
pub fn Run.is_losing_par(self) -> Bool {
  @best_finish_before_crossing() == par(@start) and @best_finish() > par(@start)
}

// The branch taken by the car at this place in `order`. Between laps, they're all still to come.
pub fn Run.side_at(self, place: Int) -> Side? {
  if @lap.is_unzipped() { none } else { @lap.side_at(place) }
}

// The next order, if just the `planned` ones go left of the cars that are still to come.
pub fn Run.forecast(self, planned: [Int]) -> Train {
  claim result.cars == zipped(@order.cars, @lefts_with(planned))

  @order.after_lap(@lefts_with(planned))
}

fn Run.lefts_with(self, planned: [Int]) -> List<Int> {
  claim every place, car in @order.cars {
    result.has(car) == if @side_at(place) is some(side) { side == :left } else { planned.has(car) }
  }

  claim every car in 1..=@order.cars.size {
    result.has(car) == if @gone().has(car) { @lap.lefts.has(car) } else { planned.has(car) }
  }

  var lefts = List<Int>()
  for place, car in @order.cars {
    goes_left = if @side_at(place) is some(side) { side == :left } else { planned.has(car) }
    if goes_left { lefts.push(car) }
  }

  lefts
}

// The cars that the hint chalks.
pub fn Run.hint(self) -> List<Int> { best_way_to_finish(@order, @gone(), @lap.lefts) }

// The cars of `order` that have already taken their branches.
fn Run.gone(self) -> [Int] {
  @order.cars[..if @lap.is_unzipped() { 0 } else { @lap.passed }]
}

// Whatever the player has done so far, no other chalk leads to an order that needs fewer laps.
pub proof fn nothing_beats_the_hint(run: Run, other: List<Int>) {
  claim par(run.forecast(run.hint())) <= par(run.forecast(other))

  (hinted, rival) = (run.lefts_with(run.hint()), run.lefts_with(other))
  par.following_chains_is_best(run.order, run.gone(), hinted, rival)
}

// However this lap is finished, it wins back none of the laps that have been lost.
pub proof fn no_lost_lap_is_won_back(run: Run, planned: List<Int>) {
  claim par(run.start)
    <= run.best_finish_before_crossing()
    <= run.laps.size + 1 + par(run.forecast(planned))

  par.laps_save_at_most_one_each(run.start, run.laps)
  par.a_lap_saves_at_most_one(run.order, run.lefts_with(planned))
}
