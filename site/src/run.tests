import ./par { best_lefts, best_plan }
import ./train { Length, any_train, train_of }

// The side that someone following this plan has selected. They let go when it runs out.
pub fn side_by_plan(run: Run, plan: [List<Int>]) -> Side {
  lefts = plan.get(run.lap.number - 1) else return :right
  next = run.lap.train.cars.get(run.lap.passed) else return :right
  if lefts.has(next) { :left } else { :right }
}

pub fn play(start: Train, plan: [List<Int>], step: Step = 100) -> Run {
  finish(Run(start), plan, step: step)
}

pub fn finish(begun: Run, plan: [List<Int>], step: Step = 100) -> Run {
  var run = begun
  while not run.is_over() { run.roll(step, side_by_plan(run, plan)) }

  run
}

type FrameTime = Int where 4 <= it <= 250

test "the best plan makes par at any frame rate" (length: Length, seed: u32, step: FrameTime) {
  start = any_train(length, seed)
  if start.is_sorted() { return }
  expect play(start, best_plan(start), step: step).laps_over_par() == 0
}

test "a wasted lap is one over par" {
  run = play(train_of([3, 1, 4, 2]), [[], [1, 2]])
  expect run.laps == [[], [1, 2]] and run.laps_over_par() == 1
}

test "a bad lap can leave the train worse than it was" {
  var run = Run(train_of([3, 1, 4, 2]))
  expect run.best_finish() == 1 and run.best_finish_before_crossing() == 1

  // Car 1 going right is a slip, which counts at once.
  while run.lap.passed < 2 { run.roll(100, side_by_plan(run, [[4, 2]])) }

  expect run.best_finish() == 2 and run.best_finish_before_crossing() == 1
  while run.laps.is_empty() { run.roll(100, side_by_plan(run, [[4, 2]])) }

  expect run.order.cars == [4, 2, 3, 1] and run.best_finish() == 3
  expect run.best_finish_before_crossing() == 3
}

test "the shift is over after ten laps, and then nothing moves" {
  run = play(train_of([2, 1]), [])
  expect run.laps.size == 10 and run.laps_over_par() is none
  var later = copy run
  later.roll(250, :left)
  expect later == run
}

test "a train that's sorted on the very last lap counts" {
  var plan: Plan = List.filled(9, List<Int>())
  plan.push([1])
  expect play(train_of([2, 1]), plan).laps_over_par() == 9
}

test "a train of any length gets just the laps that it takes to sort, up to ten" {
  for length in 2..=12 {
    // Car 1 is at the back, so nothing changes until it's sent left.
    start = train_of(List.filled_by(length, place => (place + 1) % length + 1))
    for wasted in 0..=10 {
      var plan: Plan = List.filled(wasted, List<Int>())
      plan.push([1])
      run = play(start, plan, step: 250)
      expect run.laps.size == min(wasted + 1, 10) and run.order.is_sorted() == (wasted < 10)
    }
  }
}

test "the hint holds still while it's followed, and makes par" (length: Length, seed: u32) {
  var run = Run(any_train(length, seed))
  while not run.order.is_sorted() {
    expect run.hint() == best_lefts(run.order).sorted()
    run.roll(250, side_by_plan(run, List.filled(run.lap.number, run.hint())))
  }

  expect run.laps_over_par() == 0
}

test "going back gives the run as it stood when that lap began" (
  length: Length,
  seed: u32,
  choices: List<u16>,
) {
  start = any_train(length, seed)
  plan = choices.map(bits => start.cars.filter(car => ((bits >> (car - 1)) & 1) == 1))
  played = play(start, plan, step: 250)
  var run = Run(start)
  for number in 1..=played.laps.size {
    while run.lap.number < number { run.roll(250, side_by_plan(run, plan)) }

    back = played.back_to(number)
    expect back.laps == run.laps and back.order == run.order and back.lap == Lap(number, run.order)
    expect back.is_practice() == (number > 1)

    // Making the same choices again makes the same run.
    expect finish(back, plan, step: 250).laps == played.laps
  }
}

test "the lap to redo is the latest in which a car has taken its branch" {
  var run = Run(train_of([2, 1])), seen = List<(Int, Int, LapNumber?)>()
  while run.lap.number < 3 {
    now = (Int(run.lap.number), run.lap.passed, run.lap_to_redo())
    if not seen.has(now) { seen.push(now) }
    run.roll(250, :right)
  }

  expect seen == [(1, 0, none), (1, 1, 1), (1, 2, 1), (2, 0, 1), (2, 1, 2), (2, 2, 2)]
}
