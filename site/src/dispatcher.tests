// The train that the page opens at, shuffles, and Next train.
import test_tabs { BrowserTab, css, wait }
import ./calendar { train_for }
import ./helpers {
  cars_in_yard, chalked, dealt, leave_to_verdict, notices_shown, open_game, pick, play_to_verdict,
  score, set_choices, shuffle, tiles, train_name, wait_out_double_press,
}

with test_tabs

fn shuffle_again(tab: BrowserTab) {
  tab.click("Trains")
  tab.click("Shuffle")
  wait_out_double_press()
}

// Opens the board, and reads the number of cars and the par that are chosen there.
fn choices(tab: BrowserTab) -> (Text, Text) {
  tab.click("Trains")
  chosen = (tab.value("Cars to shuffle"), tab.texts(css("option:checked")).join(""))
  tab.click("Close")
  chosen
}

// Gives a score to each named train but these, and opens the page afresh.
fn come_back(tab: BrowserTab, unsorted: [Str]) {
  sorted = timetable.services.filter(it => not unsorted.has(it.name))
  scores = sorted.map(it => "\"{timetable.code(it.train)}\": 10").join(",")
  tab.store(:local, "logbook", `{"fewest_laps": {` + scores + "}}")
  tab.reload()
}

test "the page opens at the first named train that has no score, or else at the day's" {
  tab = open_game("/", zone: "Pacific/Honolulu")
  come_back(tab, ["Double Seam", "Tight Fit"])
  expect train_name(tab) == "Double Seam"
  come_back(tab, ["The Great Snarl"])
  expect train_name(tab) == "The Great Snarl"
  come_back(tab, [])
  expect train_name(tab) == "Today's Train" and cars_in_yard(tab) == train_for("2027-02-28")
}

test "a shuffle has as many cars as were asked for, and survives a reload" {
  tab = open_game("/")
  tab.click("Trains")
  tab.type("Cars to shuffle", "11")
  tab.click("Shuffle")
  drawn = cars_in_yard(tab)
  tab.reload()
  expect cars_in_yard(tab) == drawn
    and tab.count(css(".wagon")) == 11
    and train_name(tab) == "A Special"
}

test "a shuffle isn't the train that's in the yard" {
  set_time_limit(120s)
  tab = open_game("/")
  for _ in 0..20 {
    before = cars_in_yard(tab)
    tab.click("Trains")
    tab.type("Cars to shuffle", "3")
    tab.click("Shuffle")
    wait_out_double_press()
    expect cars_in_yard(tab) != before
  }
}

test "a long train can have par 1, and the choices last until a reload" {
  set_time_limit(120s)
  tab = open_game("/")
  expect choices(tab) == ("8", "Any")
  shuffle(tab, 12, "1")
  expect dealt(tab) == (12, "1", []) and choices(tab) == ("12", "1")
  order = tiles(tab)
  tab.reload()
  expect tiles(tab) == order and choices(tab) == ("8", "Any")
  tab.click("Hint")
  play_to_verdict(tab, [chalked(tab)])
  expect tab.is_visible("You sorted 12 cars in 1 lap. It can't be done in fewer.")
}

test "a rare par is dealt every time" {
  set_time_limit(120s)
  tab = open_game("/")
  shuffle(tab, 10, "4")
  for _ in 0..20 {
    expect dealt(tab) == (10, "4", [])
    shuffle_again(tab)
  }
}

test "a par that's too high for the train is lowered, and a notice says so" {
  tab = open_game("/")
  shuffle(tab, 8, "4")
  expect dealt(tab) == (8, "3", ["Here's a train with par 3 instead."])
  expect choices(tab) == ("8", "4")
  shuffle(tab, 4, "4")
  expect dealt(tab) == (4, "2", ["Here's a train with par 2 instead."])
  wait(6s)
  expect notices_shown(tab) == []
}

test "the only train with a par isn't dealt twice running, and the notice doesn't outlast its train" {
  tab = open_game("/")
  for _ in 0..2 {
    shuffle(tab, 9, "4")
    expect tiles(tab) == [9, 8, 7, 6, 5, 4, 3, 2, 1] and dealt(tab) == (9, "4", [])
    shuffle(tab, 9, "4")
    expect dealt(tab) == (9, "3", ["Here's a train with par 3 instead."])
  }

  tab.back()
  expect dealt(tab) == (9, "4", [])
}

test "all eleven trains of four cars and par 1 come up" {
  set_time_limit(120s)
  tab = open_game("/")
  shuffle(tab, 4, "1")
  var seen = Set<List<Int>>()
  for _ in 0..200 {
    expect dealt(tab) == (4, "1", [])
    if seen.add(tiles(tab)) and seen.size == 11 { break }
    shuffle_again(tab)
  }

  expect seen.size == 11
}

test "going back to Any deals any par, with no notice" {
  set_time_limit(120s)
  tab = open_game("/")
  shuffle(tab, 4, "4")
  var pars = Set<Text>()
  for _ in 0..12 {
    shuffle(tab, 4, "Any")
    expect notices_shown(tab) == []
    _ = pars.add(score(tab)[1])
  }

  expect pars == Set.of(["1", "2"])
}

test "a train that has no name is followed by a shuffle of the same length" {
  set_time_limit(120s)
  tab = open_game("/?train=2-3-4-5-1")
  play_to_verdict(tab, [[1]])
  tab.click("Next train")
  expect tab.count(css(".wagon")) == 5 and cars_in_yard(tab) != "2-3-4-5-1"
}

test "after several laps, the name, the link, another try and the next train go by the first order" {
  (button, expected) = each(("Try again", "3-5-1-4-2"), ("Next train", "7-3-1-5-6-2-4"))
  tab = open_game("/?train=3-5-1-4-2")
  play_to_verdict(tab, [[5, 1, 2], [1, 2, 3, 4]])
  expect train_name(tab) == "Double Seam"
  tab.click("Copy a link")
  expect (tab.copied() else "").ends_with("/?train=3-5-1-4-2")
  tab.click(button)
  expect cars_in_yard(tab) == expected
}

test "the next train isn't the one that has just been played" {
  tab = open_game("/?train=2-3-1")
  for _ in 0..2 {
    played = cars_in_yard(tab)
    leave_to_verdict(tab)
    tab.click("Next train")
    expect cars_in_yard(tab) != played
  }
}

test "the next train has the par of the last, whatever is chosen on the board" {
  set_time_limit(120s)
  tab = open_game("/")
  set_choices(tab, 8, "1")
  tab.click("Close")
  pick(tab, "The Great Snarl")
  leave_to_verdict(tab)
  tab.click("Next train")
  wait_out_double_press()
  expect dealt(tab) == (12, "4", []) and choices(tab) == ("8", "1")
}

test "the next train goes by par and not by the laps taken, and has at least three cars" {
  set_time_limit(120s)
  plans: List<(Text, List<List<Int>>, Int)> = [
    ("6-1-2-3-4-5", [[1], [1, 2, 3, 4, 5]], 6),
    ("2-1", [[1]], 3),
  ]
  (code, plan, size) = plans[each(0..2)]
  tab = open_game("/?train={code}")
  play_to_verdict(tab, plan)
  tab.click("Next train")
  expect dealt(tab) == (size, "1", [])
}

test "after the only train with its par, the next has a lower one, and a notice" {
  tab = open_game("/?train=5-4-3-2-1")
  leave_to_verdict(tab)
  tab.click("Next train")
  expect dealt(tab) == (5, "2", ["Here's a train with par 2 instead."])
}

test "a named train is still followed by the next, whatever par is chosen" {
  tab = open_game("/")
  set_choices(tab, 8, "4")
  tab.click(css(".departure", showing: "The Milk Run"))
  play_to_verdict(tab, [[1, 2, 3]])
  tab.click("Next train")
  expect tiles(tab) == [3, 5, 1, 4, 2] and notices_shown(tab) == []
}
