// SVG path data for the zipper's tape, teeth and rails.
import ./lap { Side }
import ./track { Pose, leftward, loop_length, on_branch }

// A whole number of teeth fits round the loop, so that there's no seam at the switch.
const tooth_spacing = loop_length / 180.0
const sample_spacing = 9.0

// One half of the zipper, between two distances.
pub data Stretch { from: F64, to: F64, side: Side, slider: F64 = 0.0 }

// A line that runs along it, `outward` from the middle of its track.
pub fn Stretch.line(self, outward: F64) -> Text { through(@points(outward)) }

pub fn Stretch.rails(self) -> Text { "{@line(-8.0)} {@line(8.0)}" }

// The teeth are the sleepers. Each half has every other one, so they mesh where the halves meet.
pub fn Stretch.teeth(self) -> Text {
  stagger = if @side == :left { 0.0 } else { 0.5 }
  var path = "", distance = ((@from / tooth_spacing - stagger).ceil() + stagger) * tooth_spacing
  while distance < @to {
    path.add(through([@point(distance, -12.0), @point(distance, 18.0)]))
    distance += tooth_spacing
  }

  path
}

// The gap between the branches, where the lining shows.
pub fn opening(slider: F64) -> Text {
  left = Stretch { from: slider, to: track.join_distance, side: :left, slider }
  through(left.points(0.0) + Stretch { ..left, side: :right }.points(0.0).reversed())
}

fn Stretch.point(self, distance: F64, outward: F64) -> Pose {
  on_branch(distance, @side, slider: @slider).to_left(leftward(@side) * outward)
}

fn Stretch.points(self, outward: F64) -> List<Pose> {
  count = ((@to - @from) / sample_spacing).to_int_clamped(1, 1000)
  List.filled_by(count + 1, i => @point(@from + (@to - @from) * F64(i) / F64(count), outward))
}

fn through(points: [Pose]) -> Text {
  "M" + points.map(point => "{point.x.to_fixed(1)} {point.y.to_fixed(1)}").join("L")
}
