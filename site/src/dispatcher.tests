import test_tabs { BrowserTab, css, wait }
import ./helpers {
  chalked, leave_to_verdict, middle, open_game, pick, play_to_verdict, score, tags, tiles,
  wait_out_double_press,
}

with test_tabs

fn set_choices(tab: BrowserTab, size: Int, wanted: Str) {
  tab.click("Trains")
  tab.type("Cars to shuffle", "{size}")
  tab.type("Par", wanted)
}

fn shuffle(tab: BrowserTab, size: Int, wanted: Str) {
  set_choices(tab, size, wanted)
  tab.click("Shuffle")
  wait_out_double_press()
}

fn shuffle_again(tab: BrowserTab) {
  tab.click("Trains")
  tab.click("Shuffle")
  wait_out_double_press()
}

// Opens the board, and reads the number of cars and the par that are chosen there.
fn choices(tab: BrowserTab) -> (Text, Text) {
  tab.click("Trains")
  chosen = (tab.value("Cars to shuffle"), tab.texts(css("option:checked")).join(""))
  tab.click("Close")
  chosen
}

fn notices(tab: BrowserTab) -> List<Text> {
  tab.texts(css(".toast")).map(toast => Text(toast.cut_text("OK").0.trim()))
}

// The number of cars in the yard, the par on the scoreboard, and the notices.
fn dealt(tab: BrowserTab) -> (Int, Text, List<Text>) {
  (tab.count(css(".wagon")), score(tab)[1], notices(tab))
}

test "a long train can have par 1, and the choices last until a reload" {
  set_time_limit(120s)
  tab = open_game("/")
  expect choices(tab) == ("8", "Any")
  shuffle(tab, 12, "1")
  expect dealt(tab) == (12, "1", []) and choices(tab) == ("12", "1")
  order = tiles(tab)
  tab.reload()
  expect tiles(tab) == order and choices(tab) == ("8", "Any")
  tab.click("Hint")
  play_to_verdict(tab, [chalked(tab)])
  expect tab.is_visible("You sorted 12 cars in 1 lap. It can't be done in fewer.")
}

test "a rare par is dealt every time" {
  set_time_limit(120s)
  tab = open_game("/")
  shuffle(tab, 10, "4")
  for _ in 0..20 {
    expect dealt(tab) == (10, "4", [])
    shuffle_again(tab)
  }
}

test "a par that's too high for the train is lowered, and a notice says so" {
  tab = open_game("/")
  shuffle(tab, 8, "4")
  expect dealt(tab) == (8, "3", ["Here's a train with par 3 instead."])
  expect choices(tab) == ("8", "4")
  shuffle(tab, 4, "4")
  expect dealt(tab) == (4, "2", ["Here's a train with par 2 instead."])
  wait(6s)
  expect notices(tab) == []
}

test "the only train with a par isn't dealt twice running, and the notice doesn't outlast its train" {
  tab = open_game("/")
  for _ in 0..2 {
    shuffle(tab, 9, "4")
    expect tiles(tab) == [9, 8, 7, 6, 5, 4, 3, 2, 1] and dealt(tab) == (9, "4", [])
    shuffle(tab, 9, "4")
    expect dealt(tab) == (9, "3", ["Here's a train with par 3 instead."])
  }

  tab.back()
  expect dealt(tab) == (9, "4", [])
}

test "all eleven trains of four cars and par 1 come up" {
  set_time_limit(120s)
  tab = open_game("/")
  shuffle(tab, 4, "1")
  var seen = Set<List<Int>>()
  for _ in 0..200 {
    expect dealt(tab) == (4, "1", [])
    if seen.add(tiles(tab)) and seen.size == 11 { break }
    shuffle_again(tab)
  }

  expect seen.size == 11
}

test "going back to Any deals any par, with no notice" {
  set_time_limit(120s)
  tab = open_game("/")
  shuffle(tab, 4, "4")
  var pars = Set<Text>()
  for _ in 0..12 {
    shuffle(tab, 4, "Any")
    expect notices(tab) == []
    _ = pars.add(score(tab)[1])
  }

  expect pars == Set.of(["1", "2"])
}

test "today's train is the same whatever par is chosen" {
  tab = open_game("/")
  set_choices(tab, 8, each("Any", "1", "2", "3", "4"))
  tab.click(css(".departure", showing: "Today's Train"))
  expect tiles(tab) == [2, 3, 4, 5, 8, 6, 1, 9, 7, 10]
}

test "the cars, the par and Shuffle fit a small window, and the notice covers no control" {
  set_time_limit(120s)
  (width, height) = each((320, 540), (568, 320), (1024, 768))
  tab = open_game("/")
  tab.resize(width, height)
  tab.click("Trains")
  expect not tab.overflows_horizontally(css("html"))
    and not tab.overflows_horizontally(css(".panel"))
  expect tab.bounding_box("Cars to shuffle").width >= 100.0
  expect tab.texts(css("option")) == ["Any", "1", "2", "3", "4"]
  tab.focus("Cars to shuffle")
  for key in [
    "end", "left", "left", "left", "left", "left", "tab", "down", "down", "down", "down", "tab",
    "enter",
  ] {
    tab.press(key)
  }

  expect dealt(tab) == (7, "3", ["Here's a train with par 3 instead."])
  notice = tab.bounding_box(css(".toast"))
  expect not tab.bounding_boxes(css("main > header button, .play button"))
    .any(box => box.overlaps(notice))
}

test "the next train has the par of the last, whatever is chosen on the board" {
  set_time_limit(120s)
  tab = open_game("/")
  set_choices(tab, 8, "1")
  tab.click("Close")
  pick(tab, "The Great Snarl")
  leave_to_verdict(tab)
  tab.click("Next train")
  wait_out_double_press()
  expect dealt(tab) == (12, "4", []) and choices(tab) == ("8", "1")
}

test "the next train goes by par and not by the laps taken, and has at least three cars" {
  set_time_limit(120s)
  plans: List<(Text, List<List<Int>>, Int)> = [
    ("6-1-2-3-4-5", [[1], [1, 2, 3, 4, 5]], 6),
    ("2-1", [[1]], 3),
  ]
  (code, plan, size) = plans[each(0..2)]
  tab = open_game("/?train={code}")
  play_to_verdict(tab, plan)
  tab.click("Next train")
  expect dealt(tab) == (size, "1", [])
}

test "after the only train with its par, the next has a lower one, and a notice" {
  tab = open_game("/?train=5-4-3-2-1")
  leave_to_verdict(tab)
  tab.click("Next train")
  expect dealt(tab) == (5, "2", ["Here's a train with par 2 instead."])
}

test "a named train is still followed by the next, whatever par is chosen" {
  tab = open_game("/")
  set_choices(tab, 8, "4")
  tab.click(css(".departure", showing: "The Milk Run"))
  play_to_verdict(tab, [[1, 2, 3]])
  tab.click("Next train")
  expect tiles(tab) == [3, 5, 1, 4, 2] and notices(tab) == []
}

test "a hold on the yard where a notice lay sends the first car left" {
  set_time_limit(120s)
  tab = open_game("/")
  tab.resize(390, 664)
  tab.set_frame_rate(10)
  shuffle(tab, 8, "4")
  expect notices(tab) == ["Here's a train with par 3 instead."]
  (x, y) = middle(tab.bounding_box(css(".toast span")))
  wait(1s)
  tab.tap(css("#switch"))
  wait(3s)
  tab.finger_down(css("main"), x, y)
  wait(600ms)
  tab.finger_up()
  expect tags(tab) == ["left"]
  tab.tap("Pause")
  expect notices(tab) == []
}

test "the notice of a lower par outlasts Start over, but not its train" {
  tab = open_game("/")
  shuffle(tab, 8, "4")
  tab.press("r")
  expect notices(tab) == ["Here's a train with par 3 instead."]
  pick(tab, "The Milk Run")
  expect notices(tab) == []
}
