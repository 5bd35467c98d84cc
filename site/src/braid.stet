// The braid, in which each car is a thread that runs down through every lap.
import ./button { Button }
import ./lap { Side }
import ./paint
import ./train { Train }
import ./weave { Row, Strand }
import ./wording

const spacing = 46
const row_height = 150
const margin = 26

// The two strings are pulled this far apart, at this depth in a row, before they join.
const parting = 24
const branch_depth = 98
const side_margin = 100

pub view Braid(start: Train, laps: [List<Int>]) {
  var chosen: Int? = none
  var hovered: Int? = none
  live traced = if @hovered is none { @chosen } else { @hovered }
  live rows = weave.rows(start, laps)
  live size = start.cars.size
  live width = spacing * (@size - 1) + 2 * side_margin

  fn choose(car: Int) {
    @chosen = if @chosen == car { none } else { car }
  }

  <div class="loom" style.--width={@width}>
    <svg
      class="braid"
      viewBox="{-side_margin} {-margin} {@width} {row_height * @rows.size + 2 * margin}"
      style.max-width="{@width * (if @rows.size < 3 { 13 } else { 10 }) / 10}px"
      role="img"
      aria-label="A braid of {@size} cars through {wording.laps(@rows.size)}"
    >
      for index, row in @rows key index {
        <g class="lap" transform="translate(0 {index * row_height})" style.--lap={index}>
          <Backing row={row} number={index + 1}/>
          // The threads that go left are drawn last, so they cross over those that go right.
          for strand in row.strands.sorted_by(strand => strand.side == :left) {
            <g
              class="strand painted"
              role="presentation"
              class.dimmed={@traced is not none and @traced != strand.car}
              data-car={strand.car}
              style.--hue={paint.hue(strand.car, @size)}
              on.click={choose(strand.car)}
              on.pointerenter={@hovered = strand.car}
              on.pointerleave={@hovered = none}
            >
              for layer in Layer.all {
                <path class={layer.name} d={curve(strand)} pathLength="1"/>
              }
              if strand.is_slip { <Cross x={branch_x(strand)} y={branch_depth}/> }
              <Bead car={strand.car} x={strand.from * spacing} y={0}/>
              if index == @rows.size - 1 {
                <Bead car={strand.car} x={strand.to * spacing} y={row_height}/>
              }
            </g>
          }
        </g>
      }
    </svg>
  </div>
  <div class="tracer" role="group" aria-label="Follow one car">
    <span>"Follow a car"</span>
    for car in 1..=@size {
      <Button
        class="plain painted"
        style.--hue={paint.hue(car, @size)}
        aria-label="Follow car {car}"
        aria-pressed={@chosen == car}
        on.press={choose(car)}
      >
        {car}
      </Button>
    }
  </div>
  <p class="journey" role="status">
    if @traced is some(car) { {wording.journey(weave.journey(@rows, car))} }
  </p>
}

type Layer = shadow | yarn | sheen

fn shift(side: Side) -> Int {
  if side == :left { -parting } else { parting }
}

fn branch_x(strand: Strand) -> Int { strand.to * spacing + shift(strand.side) }

fn curve(strand: Strand) -> Text {
  (top, branch, bottom) = (strand.from * spacing, branch_x(strand), strand.to * spacing)
  "M{top} 0 {bend(top, 0, branch, branch_depth)} {bend(branch, branch_depth, bottom, row_height)}"
}

// A curve that leaves one point and reaches another, heading straight down at both.
fn bend(x: Int, y: Int, end_x: Int, end_y: Int) -> Text {
  middle = (y + end_y) / 2
  "C{x} {middle} {end_x} {middle} {end_x} {end_y}"
}

// A lap's captions, and a band behind each branch's threads.
view Backing(row: Row, number: Int) {
  for side in Side.all {
    places = row.strands.filter(strand => strand.side == side).map(strand => strand.to)
    first = places.min() else continue
    x = first * spacing + shift(side) - spacing / 2
    width = places.size * spacing
    <g class="branch {side.name}">
      <rect x={x} y={branch_depth - 11} width={width} height="22" rx="11"/>
      <text x={if side == :left { x - 5 } else { x + width + 5 }} y={branch_depth}>
        {side.name}
      </text>
    </g>
  }
  <text class="caption" x={2 - side_margin} y="36">"Lap {number}"</text>
  if row.laps_lost > 0 {
    <text class="lost" x={2 - side_margin} y="56">"lost {wording.laps(row.laps_lost)}"</text>
  }
}

view Bead(car: Int, x: Int, y: Int) {
  <g class="bead" transform="translate({x} {y})"><circle r="16"/><text>{car}</text></g>
}

// A slip is marked where its thread is on its branch, since no other thread crosses it there.
view Cross(x: Int, y: Int) {
  <g class="slip" transform="translate({x} {y}) rotate(45)">
    <rect x="-11" y="-11" width="22" height="22" rx="4"/>
    <line x1="-6" x2="6"/>
    <line y1="-6" y2="6"/>
  </g>
}
