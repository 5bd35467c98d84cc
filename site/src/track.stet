// The shape of the track, in the drawing's units. It's a loop that's run clockwise, and a distance
// is measured along it from the switch.
import math { pi }
import ./lap { Side }

pub const yard_width = 1280.0
pub const yard_height = 450.0

// The branches take this far to part, and as far again to close up before the join.
pub const splay = 108.0
pub const join_distance = 864.0
pub const branch_offset = 46.0

const corner_radius = 100.0
const corner_length = corner_radius * pi / 2.0
const straights = [880.0, 90.0, 1000.0, 90.0, 120.0]

pub const loop_length = 2180.0 + 4.0 * corner_length

// A point, and the way that it faces, in radians clockwise from the drawing's right.
pub data Pose { x: F64, y: F64, heading: F64 }

pub const switch_pose = Pose { x: 1020.0, y: 334.0, heading: pi }

pub fn Pose.degrees(self) -> F64 { @heading * 180.0 / pi }

pub fn Pose.ahead(self, length: F64) -> Pose {
  Pose { ..self, x: @x + length * @heading.cos(), y: @y + length * @heading.sin() }
}

pub fn Pose.to_left(self, length: F64) -> Pose {
  Pose { ..self, x: @x + length * @heading.sin(), y: @y - length * @heading.cos() }
}

fn Pose.round_corner(self, length: F64) -> Pose {
  center = @to_left(-corner_radius)
  Pose { ..center, heading: @heading + length / corner_radius }.to_left(corner_radius)
}

// Halfway from one point to another, and facing the second.
pub fn between(back: Pose, front: Pose) -> Pose {
  heading = (front.y - back.y).atan2(front.x - back.x)
  Pose { x: (back.x + front.x) / 2.0, y: (back.y + front.y) / 2.0, heading }
}

// The line that the track follows where it's zipped shut.
pub fn center_line(distance: F64) -> Pose {
  var pose = switch_pose, rest = distance - loop_length * (distance / loop_length).floor()
  for straight in straights[..straights.size - 1] {
    if rest <= straight { break }
    pose = pose.ahead(straight)
    rest -= straight
    if rest <= corner_length { return pose.round_corner(rest) }
    pose = pose.round_corner(corner_length)
    rest -= corner_length
  }

  pose.ahead(rest)
}

// A point on one half of the zipper, which is open from `slider` to the join.
pub fn on_branch(distance: F64, side: Side, slider: F64 = 0.0) -> Pose {
  between(beside_center(distance - 0.5, side, slider), beside_center(distance + 0.5, side, slider))
}

fn beside_center(distance: F64, side: Side, slider: F64) -> Pose {
  openness = ease((distance - slider) / splay) * ease((join_distance - distance) / splay)
  center_line(distance).to_left(leftward(side) * branch_offset * openness)
}

pub fn leftward(side: Side) -> F64 {
  if side == :left { 1.0 } else { -1.0 }
}

// Goes from 0 to 1 as `share` does, starting and ending gently.
pub fn ease(share: F64) -> F64 {
  t = share.clamp(0.0, 1.0)
  t * t * (3.0 - 2.0 * t)
}
