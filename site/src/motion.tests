import random
import ./train { Length, any_train }

// Plays a whole run with the switch thrown at random, and looks at every frame.
fn watch(length: Length, seed: u32, look: fn(Run, Run)) {
  var run = Run(any_train(length, seed)), rng = random.new(seed)
  while not run.is_over() {
    before = copy run
    run.roll(50, if rng.chance(0.5) { :left } else { :right })
    look(before, run)
  }
}

fn gap(a: Pose, b: Pose) -> F64 { (a.x - b.x).hypot(a.y - b.y) }

test "the loop closes, and the left branch is on the train's left" {
  expect gap(track.center_line(loop_length - 0.001), track.switch_pose) < 0.01

  // The train is heading for the drawing's left edge there, so its own left is down.
  expect (track.on_branch(400.0, :left).y - 380.0).abs() < 0.01
  expect (track.on_branch(400.0, :right).y - 288.0).abs() < 0.01
}

test "a car has a branch just when its front wheels are past the switch" (
  length: Length,
  seed: u32,
) {
  watch(length, seed, (_, run) => {
    for car in cars(run) { expect (car.side is not none) == (car.front >= 0.0) }
  })
}

test "no two cars ever touch" (length: Length, seed: u32) {
  watch(length, seed, (_, run) => {
    poses = cars(run).map(car => car.pose())
    for i, pose in poses {
      for other in poses[..i] { expect gap(pose, other) > 50.0 }
    }
  })
}

test "no car jumps, even from one lap to the next" (length: Length, seed: u32) {
  watch(length, seed, (before, run) => {
    earlier = cars(before).sorted_by(car => car.number)
    steady_move = 50.0 * pitch / F64(beat(run.lap.number))
    for car in cars(run) {
      was = earlier[car.number - 1]
      (moved, advance) = (gap(car.pose(), was.pose()), car.front - was.front)
      if before.lap.number == run.lap.number {
        // Where a branch slants, it's up to 19% longer than the center line.
        expect advance < 50.0 and moved <= 1.19 * advance + 0.001
      } else {
        expect moved < steady_move + 1.0
      }
    }
  })
}

test "the slider never pulls the rails from under a car" (length: Length, seed: u32) {
  watch(length, seed, (_, run) => {
    if not run.lap.is_unzipped() { expect slider(run) == 0.0 }
    for car in cars(run) {
      side = car.side else continue
      rear = car.front - wheelbase
      expect gap(track.on_branch(rear, side), track.on_branch(rear, side, slider: slider(run)))
        < 0.01
    }
  })
}

test "the zipper shuts all the way in every lap, and is left shut at the end" (
  length: Length,
  seed: u32,
) {
  var last_shut_in = 0
  watch(length, seed, (_, run) => {
    if slider(run) == join_distance { last_shut_in = run.lap.number }
    expect last_shut_in >= run.lap.number - 1
    expect slider(run) == join_distance or not run.is_over()
  })
}
