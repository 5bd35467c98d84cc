// The picture of the yard: a zipper sewn on denim, with a train on it.
import ./lap { Side }
import ./motion { Car }
import ./paint
import ./paths { Stretch }
import ./run { Run }
import ./track { Pose, join_distance, loop_length, yard_height, yard_width }

// On a tall screen the yard `is_upright`, and is drawn with a quarter turn.
pub view Yard(run: Run, selected: Side, marks: [Int], is_upright: Bool) {
  live slider = motion.slider(run)
  live turn = if is_upright { 90 } else { 0 }

  <svg
    class="yard-drawing"
    viewBox={
      if is_upright {
        "{-yard_height} 0 {yard_height} {yard_width}"
      } else {
        "0 0 {yard_width} {yard_height}"
      }
    }
    role="img"
    aria-label="The yard, with the switch set {selected.name}"
  >
    <g transform="rotate({@turn})">
      <Lining slider={@slider}/>
      <Zipper from={join_distance} to={loop_length} slider={0.0}/>
      <Zipper from={0.0} to={join_distance} slider={@slider}/>
      if @slider == 0.0 { <Route side={selected}/> }
      <Slider distance={@slider}/>
      for side in Side.all {
        <Signpost side={side} is_lit={side == selected} turn={@turn}/>
      }
      for car in motion.cars(run) {
        <Wagon
          car={car}
          hue={paint.hue(car.number, run.start.cars.size)}
          is_marked={marks.has(car.number)}
          turn={@turn}
        />
      }
      <Switch selected={selected}/>
    </g>
  </svg>
}

fn move_to(pose: Pose) -> Text { "translate({pose.x.to_fixed(1)} {pose.y.to_fixed(1)})" }

view Lining(slider: F64) {
  <pattern
    id="dots"
    width="14"
    height="14"
    patternUnits="userSpaceOnUse"
    patternTransform="rotate(45)"
  >
    <rect width="14" height="14" fill="#a5262c"/>
    <circle cx="7" cy="7" r="1.7" fill="#f3d9c8"/>
  </pattern>
  <path class="lining" d={paths.opening(slider)}/>
}

view Zipper(from: F64, to: F64, slider: F64) {
  live halves = Side.all.map(side => Stretch { from, to, side, slider })

  <path class="tape" d={@halves.map(half => half.line(8.0)).join(" ")}/>
  <path class="stitches" d={@halves.map(half => half.line(25.0)).join(" ")}/>
  <path class="teeth" d={@halves.map(half => half.teeth()).join(" ")}/>
  <path class="rails" d={@halves.map(half => half.rails()).join(" ")}/>
}

// Lights the way that the next car will go.
view Route(side: Side) {
  <path class="route {side.name}" d={Stretch { from: 0.0, to: 170.0, side }.line(0.0)}/>
}

view Slider(distance: F64) {
  <g class="slider" transform={move_to(track.center_line(distance))}>
    <path d="M-8 -31H6L40 -21Q45 -20 45 -14V14Q45 20 40 21L6 31H-8Q-17 0 -8 -31Z"/>
    <path
      class="pull"
      fill-rule="evenodd"
      d="M14 -8L84 -14Q98 -14 98 0T84 14L14 8Q8 0 14 -8ZM68 -6V6H84Q90 6 90 0T84 -6Z"
    />
  </g>
}

// The line that a car's front wheels cross as it takes its branch, with an arrow at each end.
view Switch(selected: Side) {
  <g class="switch" transform={move_to(track.switch_pose)}>
    <path class="beam {selected.name}" d="M0 -48V-19M0 19V48"/>
    for side in Side.all {
      <path
        class="arrow {side.name}"
        class.lit={side == selected}
        d="M-15 52H15L0 76Z"
        transform="scale(1 {track.leftward(side)})"
      />
    }
  </g>
}

view Signpost(side: Side, is_lit: Bool, turn: Int) {
  live place = track.center_line(-60.0).to_left(track.leftward(side) * 70.0)

  <text
    class="signpost {side.name}"
    class.lit={is_lit}
    transform="{move_to(@place)} rotate({-turn})"
  >
    {side.name}
  </text>
}

view Wagon(car: Car, hue: Int, is_marked: Bool, turn: Int) {
  live pose = car.pose()

  <g class="wagon" data-car={car.number} style.--hue={hue} transform={move_to(@pose)}>
    <g transform="rotate({@pose.degrees().to_fixed(1)})">
      <path class="coupling" d="M-27 0H27"/>
      <rect class="wheels" x={-motion.wheelbase / 2.0 - 5.0} y="-21" width="10" height="42" rx="3"/>
      <rect
        class="wheels front"
        x={motion.wheelbase / 2.0 - 5.0}
        y="-21"
        width="10"
        height="42"
        rx="3"
      />
      <rect class="body painted" x="-23" y="-16" width="46" height="32" rx="7"/>
      if is_marked { <path class="chalk" d="M-11 -25H11L0 -39Z"/> }
    </g>
    <text transform="rotate({-turn})">{car.number}</text>
  </g>
}
