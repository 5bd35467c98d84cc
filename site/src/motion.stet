// Where the cars and the zipper's slider are. It's all worked out from the lap's clock, so the
// picture has no state of its own that could drift from the rules.
import ./lap { Lap, Side, approach_beats, arrival, beat, return_time }
import ./run { Run }
import ./track { Pose, join_distance, loop_length, splay }

// From one car's front wheels to the next car's.
pub const pitch = 54.0
pub const wheelbase = 32.0

// The first car of each string waits here, clear of the join.
const stop_distance = join_distance - splay

// The slider goes back to the switch while the train is on the far side of the loop.
const reopen_from = 1750.0
const reopen_over = 750.0

// `front` is the distance of the car's front wheels, and `side` is none before the switch.
pub data Car { key number: Int, front: F64, side: Side? }

pub fn Car.pose(self) -> Pose {
  side = @side else Side.right
  track.between(track.on_branch(@front - wheelbase, side), track.on_branch(@front, side))
}

// A car rolls in with the train that came, waits on its branch, and leaves with the joined train.
pub fn cars(run: Run) -> List<Car> {
  (coming, leaving) = (rolled(run), rolled_out(run))
  joined = run.lap.joined()
  var placed = List<Car>()
  for place, number in run.lap.train.cars {
    side = run.lap.side_at(place)
    new_place = joined.cars.find(number) else panic("a lap loses no car")
    place_on_branch = if side == Side.left { new_place } else { new_place - run.lap.lefts.size }
    held = max(stop_distance - pitch * F64(place_on_branch), leaving - pitch * F64(new_place))
    placed.push(Car { number, front: min(coming - pitch * F64(place), held), side })
  }

  placed
}

// The slider zips the branches shut behind the joined train, and then opens them for the next lap.
pub fn slider(run: Run) -> F64 {
  closing = (rolled_out(run) - train_length(run.lap) - splay).clamp(0.0, join_distance)
  if run.is_coming_home() { return closing }
  closing * (1.0 - track.ease((rolled_out(run) - reopen_from) / reopen_over))
}

fn train_length(current: Lap) -> F64 { pitch * F64(current.train.cars.size) }

// Where the front of the joined train is. It lags by a train's length, which is enough for even the
// last car to come to the front.
fn rolled_out(run: Run) -> F64 { rolled(run) - train_length(run.lap) }

// Where the first car would be if it never had to wait. The pace is steady until the last car has
// passed the switch, and then the train hurries round.
fn rolled(run: Run) -> F64 {
  current = run.lap
  speed = pitch / F64(beat(current.number))
  since_first = min(current.elapsed, current.last_arrival()) - arrival(current.number, 0)

  // Dividing last puts each car exactly on the switch when it's due.
  steady = pitch * F64(since_first) / F64(beat(current.number))
  if not current.is_unzipped() { return steady }

  (goal, last_speed) = destination(run)
  time = F64(return_time)
  share = min(F64(current.elapsed - current.last_arrival()) / time, 1.0)
  glide(steady, speed * time, goal + train_length(current), last_speed * time, share)
}

// Where the joined train's front ends the lap, and how fast it's going by then.
fn destination(run: Run) -> (F64, F64) {
  if run.is_coming_home() {
    return (loop_length + (join_distance + train_length(run.lap)) / 2.0 - pitch, 0.0)
  }

  (loop_length - pitch * F64(approach_beats), pitch / F64(beat(run.lap.number + 1)))
}

// A cubic that has the given value and slope at each end, as `t` goes from 0 to 1.
fn glide(from: F64, first_slope: F64, to: F64, last_slope: F64, t: F64) -> F64 {
  from + (to - from) * track.ease(t) + t * (1.0 - t) * (first_slope * (1.0 - t) - last_slope * t)
}
