import test_tabs { BrowserTab, becomes_true, css, wait }
import ./helpers { middle, open_game, play_lap, points }

with test_tabs

// How far along the train's way the middle of something is on the screen, in pixels. At the switch,
// that way is leftward on a wide screen and upward on a tall one.
fn along(tab: BrowserTab, selector: Str, is_tall: Bool) -> F64 {
  (x, y) = middle(tab.bounding_box(css(selector)))
  if is_tall { -y } else { -x }
}

test "on the screen, a car takes its branch as its front wheels reach the switch's line" {
  set_time_limit(120s)
  is_tall = each(false, true)
  tab = open_game("/")
  if is_tall { tab.resize(820, 1180) }
  line = along(tab, ".beam", is_tall)
  for arrow in [".arrow.left", ".arrow.right"] {
    expect (along(tab, arrow, is_tall) - line).abs() < 0.5
  }

  tab.key_down("space")
  wait(3s)
  for place, car in [3, 1, 4] {
    expect becomes_true(1s, () => tab.count(css(".tiles .tag.left")) == place + 1)

    // A car moves about a pixel in a frame.
    wheels = along(tab, ".wagon[data-car='{car}'] .wheels.front", is_tall)
    expect -0.2 < wheels - line < 1.5
    expect wheels - along(tab, ".wagon[data-car='{car}'] .body", is_tall) > 10.0
  }
}

test "the switch's line is where the branches part" {
  set_time_limit(120s)
  tab = open_game("/")
  (line, gap) = (tab.bounding_box(css(".beam")), tab.bounding_box(css(".lining")))
  expect (line.x + line.width / 2.0 - (gap.x + gap.width)).abs() < 0.5
  expect (line.y + line.height / 2.0 - (gap.y + gap.height / 2.0)).abs() < 0.5
}

test "each sign stands on the side of its own branch" {
  tab = open_game("/")
  expect tab.texts(css(".signpost.left")) == ["left"]
  expect points(tab, ".signpost.left", "transform")[0].1 > 334.0
  expect points(tab, ".signpost.right", "transform")[0].1 < 334.0
}

// The branches run leftward from x = 1020 to x = 156, on either side of y = 334. This is how far
// from that line each layer reaches, between the two given xs.
fn spread(tab: BrowserTab, from: F64 = 156.0, to: F64 = 1020.0) -> List<F64> {
  layers = [
    ".lining",
    ".tape ~ .tape",
    ".stitches ~ .stitches",
    ".teeth ~ .teeth",
    ".rails ~ .rails",
  ]
  layers.map(layer => {
    within = points(tab, layer, "d").filter(point => from <= point.0 <= to)
    within.map(point => (point.1 - 334.0).abs()).max() else 0.0
  })
}

const when_shut = [0.0, 8.0, 25.0, 18.0, 8.0]
const when_open = [46.0, 54.0, 71.0, 64.0, 54.0]

fn slider_x(tab: BrowserTab) -> F64 { points(tab, ".slider", "transform")[0].0 }

test "the track zips shut behind the slider, and opens again for the next lap" {
  tab = open_game("/")
  tab.set_frame_rate(20)
  expect spread(tab) == when_open and slider_x(tab) == 1020.0
  tab.press("space")
  play_lap(tab, [3, 1, 4, 2], [4])

  expect becomes_true(4s, () => slider_x(tab) < 600.0)
  expect spread(tab, from: slider_x(tab)) == when_shut
  expect spread(tab, to: slider_x(tab)) == when_open

  expect becomes_true(2s, () => slider_x(tab) == 156.0)
  expect spread(tab) == when_shut and tab.count(css(".route")) == 0

  expect becomes_true(4s, () => tab.texts(css(".wagon")) == ["4", "3", "1", "2"])
  expect spread(tab) == when_open and slider_x(tab) == 1020.0 and tab.count(css(".route")) == 1
}
