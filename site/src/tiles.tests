import test_tabs { BrowserTab, css, role, wait }
import ./helpers {
  advice, between_laps, chalked, is_held, late_in_lap_ten, leave_alone, open_game, pick, play_lap,
  tags, tiles, use_real_browser,
}

with test_tabs

test "chalk marks the cars, and shows what the lap would make" {
  tab = open_game("/")
  tab.click("Chalk car 2")
  tab.click("Chalk car 4")
  expect chalked(tab) == [4, 2]
  expect tab.texts(css(".preview b")) == ["4 2 3 1"]
  tab.click("Chalk car 4")
  expect chalked(tab) == [2]
  expect tab.texts(css(".preview b")) == ["2 3 1 4"]
}

test "Space after chalking a car works the switch, and leaves the mark alone" {
  tab = open_game("/")
  tab.click("Chalk car 1")
  tab.key_down("space")
  tab.key_repeat("space")
  expect is_held(tab)
  tab.key_up("space")
  expect chalked(tab) == [1]
}

test "Space is still heard after the car that has the focus goes by" {
  set_time_limit(120s)
  tab = open_game("/")
  use_real_browser(tab)
  tab.click("Chalk car 1")
  tab.press("space")
  play_lap(tab, [3, 1, 4, 2], [1, 2])
  expect advice(tab) == "All in order. Zipping up!"
}

test "the row shows where each car went, whatever was chalked, and then the new order" {
  tab = open_game("/")
  tab.click("Chalk car 3")
  tab.click("Chalk car 2")
  tab.press("space")
  play_lap(tab, [3, 1], [1])
  expect tags(tab) == ["right", "left", "hold"]
  expect tab.texts(css(".preview b")) == ["1 2 3 4"]
  play_lap(tab, [4, 2], [])
  expect tab.texts(css(".tiles li")) == ["1 front", "3", "4", "2"]
  expect chalked(tab) == []
  tab.click("Start over")
  expect chalked(tab) == [3, 2]
}

test "the hint chalks a best plan, and gives the player's own marks back" {
  tab = open_game("/")
  tab.click("Chalk car 4")
  tab.click("Hint")
  expect chalked(tab) == [1, 2]
  expect tab.texts(css(".preview b")) == ["1 2 3 4"]
  tab.press("h")
  expect chalked(tab) == [4]
}

test "chalk that's changed after a hint is gone by the next try" {
  tab = open_game("/?train=3-1-4-2")
  tab.click("Chalk car 4")
  tab.press("h")
  tab.click("Chalk car 3")
  expect chalked(tab) == [3, 1, 2]
  if each(true, false) {
    tab.press("r")
  } else {
    pick(tab, "Double Seam")
    pick(tab, "First Stitch")
  }

  expect chalked(tab) == [4]
  tab.click("Chalk car 2")
  tab.press("r")
  expect chalked(tab) == [4, 2]
}

test "a car can be chalked while a finger holds the switch, and the train rolls on" {
  set_time_limit(120s)
  tab = open_game("/")
  tab.finger_down(css("#switch"), 100.0, 30.0)
  tab.click("Chalk car 4")
  tab.click("Chalk car 2")
  wait(3500ms)
  expect tags(tab) == ["left", "hold", "hold"]
}

test "the hint follows the train into its next lap" {
  tab = open_game("/?train=3-5-1-4-2")
  tab.click("Hint")
  expect chalked(tab) == [5, 1, 2]
  tab.press("space")
  play_lap(tab, [3, 5, 1, 4, 2], [5, 1, 2])
  expect advice(tab) == "Still on par. This order needs 1 more lap."
  expect chalked(tab) == [1, 2, 3, 4]
}

test "a hint partway through a lap keeps par, if the player's own start did" {
  tab = open_game("/?train=3-5-1-4-2")
  tab.press("space")

  // Sending 3 and 4 left is as good as sending the others.
  play_lap(tab, [3], [3])
  tab.press("h")
  play_lap(tab, [5, 1, 4, 2], chalked(tab))
  expect advice(tab) == "Still on par. This order needs 1 more lap."
}

test "there's no chalk to follow after the tenth lap" {
  tab = open_game("/")
  tab.click("Hint")
  leave_alone(tab, late_in_lap_ten)
  expect advice(tab) == "That was the last of your 10 laps."
  expect tab.texts(css(".preview b")) == []
}

test "however a run goes, its chalk shows for just as long as there's a car to send" {
  set_time_limit(120s)
  (button, wasted_laps) = (each("Chalk car 1", "Hint"), each(0, 9, 10))
  tab = open_game("/?train=2-1")
  tab.set_frame_rate(10)
  tab.click(button)
  tab.press("space")
  for lap in 0..min(wasted_laps + 1, 10) {
    if lap > 0 { wait(between_laps) }
    expect chalked(tab) == [1] and tab.texts(css(".preview b")) == ["1 2"]
    play_lap(tab, [2, 1], List.filled(if lap < wasted_laps { 0 } else { 1 }, 1))
    expect chalked(tab).is_empty() == (lap == min(wasted_laps, 9))
  }

  expect tab.texts(css(".preview b")) == []
}

test "the hint's tooltip doesn't come up over the switch when Space starts the train" {
  set_time_limit(120s)
  (width, height) = each((360, 640), (1280, 800))
  tab = open_game("/")
  tab.resize(width, height)
  tab.set_frame_rate(10)
  use_real_browser(tab)
  tab.click("Hint")
  tab.press("space")
  wait(5s)
  expect not tab.is_visible(role(:tooltip))
}

test "however it's called up, a tooltip shows only while the train is still" {
  set_time_limit(120s)
  (is_by_pointer, is_rolling_first) = (each(true, false), each(true, false))
  tab = open_game("/")
  tab.set_frame_rate(10)
  use_real_browser(tab)

  // The second time, Space comes while the tooltip is still waiting to show.
  for rest in [1s, 100ms] {
    if is_rolling_first { tab.press("space") }
    if is_by_pointer {
      tab.hover(css("h1"))
      tab.hover("Hint")
    } else {
      tab.focus(css("#switch"))
      tab.press("shift+tab")
    }

    wait(rest)
    if rest == 1s { expect tab.is_visible(role(:tooltip)) != is_rolling_first }
    tab.press("space")
    wait(1s)
    expect not tab.is_visible(role(:tooltip))
    expect tab.attribute("Hint", "aria-describedby") is none
    tab.press("p")
  }
}

test "in a window of any shape, the tooltip is clear of the big button, even during a pause" {
  set_time_limit(180s)
  tab = open_game("/?train=8-5-10-12-4-2-9-7-6-3-11-1")
  tab.set_frame_rate(5)
  tab.press("space")
  wait(1s)
  tab.press("p")
  for (width, height) in [
    (320, 540), (360, 640), (390, 800), (700, 700), (820, 1180), (540, 320), (844, 390), (640, 577),
    (1280, 800),
  ] {
    tab.resize(width, height)
    tab.hover(css("h1"))
    tab.hover("Hint")
    wait(1s)
    expect not tab.bounding_box(role(:tooltip)).overlaps(tab.bounding_box(css("#switch")))
  }
}

test "the front tile alone is marked, above its number" {
  set_time_limit(120s)
  tab = open_game("/?train=8-5-10-12-4-2-9-7-6-3-11-1")
  tab.resize(360, 640)
  (mark, tile) = (tab.bounding_box(css(".tiles .front")), tab.bounding_box("Chalk car 8"))
  expect mark.overlaps(tile) and mark.y + mark.height < tile.y + tile.height / 4.0
  expect not mark.overlaps(tab.bounding_box("Chalk car 5"))
}

type Tile = Int where 1 <= it <= 4
type Move = tap(Tile) | hint | run_a_lap | start_over | pick_first | pick_other | go_back
type Moves = List<Move> where it.size <= 12

// Swaps the first two cars, and stops soon after the last has passed.
fn run_first_lap(tab: BrowserTab) {
  tab.press("space")
  wait(3700ms)
  tab.key_down("space")
  wait(800ms)
  tab.key_up("space")
  wait(2500ms)
}

test "every run begins with the chalk as it stood before any hint" (moves: Moves) {
  set_time_limit(120s)
  tab = open_game("/?train=3-1-4-2")
  tab.set_frame_rate(4)

  // The model has the chalk for each order of the cars, and a copy from before the run's first
  // hint.
  var model = Map<List<Int>, List<Int>>(), before_hint: Map<List<Int>, List<Int>>? = none
  var has_run = false, picked = ["First Stitch"].list()

  // Each drawn game starts with a tap and a hint, and ends by looking at both laps of a new run.
  for move in [Move.tap(4), Move.hint].list() + moves + [Move.pick_first, Move.run_a_lap] {
    var is_new_run = false
    match move {
      :tap(car) => {
        (order, marked) = (tiles(tab), chalked(tab))
        model[order] = order.filter(other => marked.has(other) != (other == car))
        tab.click("Chalk car {car}")
      }
      :hint => {
        if before_hint is none { before_hint = model }
        tab.press("h")
      }
      :run_a_lap => {
        if not has_run { run_first_lap(tab) }
        has_run = true
      }
      :start_over => {
        tab.press("r")
        is_new_run = true
      }
      :pick_first | :pick_other => {
        title = if move == :pick_first { "First Stitch" } else { "Double Seam" }
        pick(tab, title)
        if picked.last() != title { picked.push(title) }
        is_new_run = true
      }
      :go_back => {
        if picked.size == 1 { continue }
        _ = picked.pop()
        tab.back()
        is_new_run = true
      }
    }

    if is_new_run {
      if before_hint.take() is some(kept) { model = kept }
      has_run = false
    }

    if tab.attribute("Hint", "aria-pressed") == "false" {
      expect chalked(tab) == (model.get(tiles(tab)) else [])
    }
  }
}
