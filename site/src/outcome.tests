import test_tabs { BrowserTab, css, wait }
import ./helpers {
  advice, is_held, late_in_lap_nine, late_in_lap_ten, leave_alone, listed_slips, longest_run,
  marked_slips, middle, open_game, play_lap, play_to_verdict, thread, wait_for_verdict,
}

with test_tabs

// 3 1 4 2 becomes 4 2 3 1, then 4 1 2 3, and then 1 2 3 4.
fn finish_in_three_laps() -> BrowserTab {
  tab = open_game("/")
  play_to_verdict(tab, [[4, 2], [4, 1], [1, 2, 3]])
  tab
}

test "the braid traces each car through every lap" {
  tab = finish_in_three_laps()
  expect thread(tab, 1) == ["2 right 4", "4 left 2", "2 left 1"]
  expect thread(tab, 2) == ["4 left 2", "2 right 3", "3 left 2"]
  expect thread(tab, 3) == ["1 right 3", "3 right 4", "4 left 3"]
  expect thread(tab, 4) == ["3 left 1", "1 left 1", "1 right 4"]
  expect tab.texts(css(".bead[transform='translate(0 0)']")) == ["3", "4", "4"]
  expect tab.texts(css(".bead[transform='translate(0 150)']")) == ["1"]
}

test "on the screen, each thread runs unbroken from bead to bead, inside the picture" {
  set_time_limit(120s)
  tab = open_game("/?train=3-2-1")
  tab.set_frame_rate(4)
  tab.press("space")
  play_lap(tab, [3, 2, 1], [2])
  wait(longest_run)
  frame = tab.bounding_box(css(".braid"))
  for car in 1..=3 {
    beads = tab.bounding_boxes(css(".strand[data-car='{car}'] circle"))
    expect tab.texts(css(".strand[data-car='{car}'] .bead")) == List.filled(11, "{car}")
    expect frame.y < beads[0].y and beads[10].y + beads[10].height < frame.y + frame.height
    for lap, yarn in tab.bounding_boxes(css(".strand[data-car='{car}'] .yarn")) {
      (top, bottom) = (middle(beads[lap]), middle(beads[lap + 1]))
      expect (yarn.y - top.1).abs() < 1.0 and (yarn.y + yarn.height - bottom.1).abs() < 1.0

      // A thread swings out on its branch's side, so its other edge is at a bead.
      expect if car == 2 and lap == 0 {
        (yarn.x + yarn.width - max(top.0, bottom.0)).abs() < 1.0
      } else {
        (yarn.x - min(top.0, bottom.0)).abs() < 1.0
      }
    }
  }
}

test "each branch's band lies behind its own threads" {
  tab = finish_in_three_laps()

  // In the last lap, the left threads cross at -24, 22 and 68, and the right one at 162.
  (left, right) = (css(".lap:last-of-type .left rect"), css(".lap:last-of-type .right rect"))
  expect tab.attribute(left, "x") == "-47" and tab.attribute(left, "width") == "138"
  expect tab.attribute(right, "x") == "139" and tab.attribute(right, "width") == "46"
}

test "the verdict counts the laps, and the braid shows where they were lost" {
  tab = finish_in_three_laps()
  expect tab.is_visible("2 over par")
  expect tab.is_visible("You sorted 4 cars in 3 laps. It can be done in 1.")
  expect tab.texts(css(".caption, .lost")) == ["Lap 1", "lost 2 laps", "Lap 2", "Lap 3"]
}

test "one car can be followed, and let go again" {
  tab = finish_in_three_laps()
  tab.click("Follow car 1")
  expect tab.is_visible(
    "Car 1 started 2nd, and went right to 4th, then left to 2nd, then left to 1st."
  )
  expect tab.count(css(".dimmed")) == 9 and tab.count(css(".dimmed[data-car='1']")) == 0
  tab.click("Follow car 1")
  expect tab.count(css(".dimmed")) == 0
}

test "pointing at a bead follows its car, until the pointer leaves" {
  tab = finish_in_three_laps()
  tab.hover(css(".lap:first-of-type [data-car='3'] .bead"))
  expect tab.is_visible(
    "Car 3 started 1st, and went right to 3rd, then right to 4th, then left to 3rd."
  )
  tab.hover(css("h1"))
  expect tab.count(css(".dimmed")) == 0
}

test "a par run is there to compare with" {
  tab = finish_in_three_laps()
  tab.click("A par run")
  expect thread(tab, 2) == ["4 left 2"] and thread(tab, 3) == ["1 right 3"]
}

test "a Space that's held to the end doesn't skip the braid, or stick for the next try" {
  tab = open_game("/")
  tab.press("space")
  play_lap(tab, [3, 1, 4, 2], [1, 2])
  tab.key_down("space")
  wait_for_verdict()
  tab.key_repeat("space")
  tab.key_up("space")
  expect tab.is_visible("Right on par!")
  expect tab.is_visible("You sorted 4 cars in 1 lap. It can't be done in fewer.")
  tab.click("Try again")
  expect tab.is_visible("Press to start") and not is_held(tab)
}

test "a train that's left alone stops after ten laps" {
  tab = open_game("/")
  leave_alone(tab, late_in_lap_ten)
  expect advice(tab) == "That was the last of your 10 laps."
  wait_for_verdict()
  expect tab.is_visible("Still jumbled after 10 laps. It can be done in 1.")
  expect thread(tab, 4) == List.filled(10, "3 right 3")
  expect tab.texts(css(".lost")) == List.filled(10, "lost 1 lap")
}

test "with one lap left, the player is told whether that's enough" {
  (code, words) = each(
    ("3-1-4-2", "Par has slipped away. This order needs 1 more lap."),
    ("2-4-1-3", "This order needs 2 more laps, and the shift ends sooner."),
  )
  tab = open_game("/?train={code}")
  leave_alone(tab, late_in_lap_nine)
  expect advice(tab) == words
}

test "each slip is marked in its lap, and listed in the order that it happened" {
  tab = finish_in_three_laps()
  expect marked_slips(tab) == [["1", "4"], [], []]
  expect listed_slips(tab)
    == ["Lap 1: car 1 went right, and cost a lap.", "Lap 1: car 4 went left, and cost a lap."]
}

test "a hinted run shows its slips too, by lap and then by place in the train" {
  tab = open_game("/?train=3-1-4-2")
  tab.click("Hint")
  play_to_verdict(tab, [[3], [4, 2], [4, 1], [1, 2, 3]])
  expect marked_slips(tab) == [["3"], ["1", "4"], [], []]
  expect listed_slips(tab) == [
    "Lap 1: car 3 went left, and cost a lap.",
    "Lap 2: car 1 went right, and cost a lap.",
    "Lap 2: car 4 went left, and cost a lap.",
  ]
}

// For each lap of the braid, the cars whose threads swing left.
fn sent_left(tab: BrowserTab) -> List<List<Int>> {
  cars = List.filled_by(tab.count(css(".tracer button")), index => index + 1)
  List.filled_by(
    tab.count(css(".lap")),
    lap => cars.filter(car => thread(tab, car)[lap].contains("left")),
  )
}

test "a par run keeps the choices before the first slip, and follows the hint from there" {
  tab = open_game("/?train=3-5-1-4-2")
  play_to_verdict(tab, [[3, 5], [5, 1, 2], [1, 2, 3, 4]])
  expect listed_slips(tab) == ["Lap 1: car 5 went left, and cost a lap."]
  tab.click("A par run")
  expect sent_left(tab) == [[1, 2, 3, 4], [1, 2]]
  expect [3, 1, 4, 2, 5].map(car => thread(tab, car)[1].cut(' ').0.to_int()) == [1, 2, 3, 4, 5]
  expect marked_slips(tab) == [[], []] and listed_slips(tab) == []
}

test "a run that differs from the hint, and makes par, has no slips and is its own par run" {
  tab = open_game("/?train=3-5-1-4-2")
  play_to_verdict(tab, [[3, 4], [1, 2]])
  expect tab.name_of(css(".award .stars")) == "3 of 3 stars"
  expect listed_slips(tab) == ["No slips."] and marked_slips(tab) == [[], []]
  tab.click("A par run")
  expect sent_left(tab) == [[3, 4], [1, 2]]
}

test "on the screen, a slip's cross is where its thread meets its branch" {
  set_time_limit(120s)
  tab = open_game("/?train=2-1")
  play_to_verdict(tab, [[2], [1]])

  // Car 2 goes left alone, so its thread is furthest out in the middle of that band.
  (x, y) = middle(tab.bounding_box(css(".slip")))
  band = middle(tab.bounding_box(css(".lap:first-of-type .left rect")))
  yarn = tab.bounding_box(css(".lap:first-of-type [data-car='2'] .yarn"))
  expect (x - band.0).abs() < 1.0 and (y - band.1).abs() < 1.0 and (x - yarn.x).abs() < 1.0
}

test "a click on a bead keeps its car followed, except while another is pointed at" {
  tab = open_game("/?train=2-3-4-5-6-7-8-9-10-11-12-1")
  play_to_verdict(tab, [[1]])
  expect tab.is_visible("Right on par!") and tab.texts(css(".primary")) == ["Next train"]
  first_car = "Car 1 started 12th, and went left to 1st."
  tab.click(first_bead(1))
  tab.hover(css("h1"))
  expect tab.texts(css(".journey")) == [first_car]
  expect tab.attribute("Follow car 1", "aria-pressed") == "true"
  tab.hover(first_bead(12))
  expect tab.texts(css(".journey")) == ["Car 12 started 11th, and went right to 12th."]
  tab.hover(css("h1"))
  expect tab.texts(css(".journey")) == [first_car]
}

fn first_bead(car: Int) -> Text {
  css(".lap:first-of-type [data-car='{car}'] .bead[transform$=' 0)']")
}
