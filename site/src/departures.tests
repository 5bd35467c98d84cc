import test_tabs { BrowserTab, css, wait }
import time
import ./helpers {
  is_held, leave_to_verdict, open_game, pick, play_to_verdict, score, tags, train_name,
  wait_out_double_press,
}

with test_tabs

fn cars(tab: BrowserTab) -> Text { tab.texts(css(".wagon")).join("-") }

test "a train that's picked is in the address, and Back returns to the one before" {
  tab = open_game("/")
  pick(tab, "Double Seam")
  expect tab.address() == "/?train=3-5-1-4-2" and cars(tab) == "3-5-1-4-2"
  expect train_name(tab) == "Double Seam" and score(tab)[1] == "2"
  tab.back()
  expect train_name(tab) == "First Stitch" and cars(tab) == "3-1-4-2"
}

test "the board gives each train's length and par" {
  tab = open_game("/")
  tab.click("Trains")
  expect tab.texts(css(".departure small"))[1..4]
    == ["7 cars, par 1", "5 cars, par 2", "7 cars, par 2"]
}

test "opening the board pauses the run, and closing it loses nothing" {
  tab = open_game("/")
  tab.key_down("space")
  wait(3500ms)
  tab.click("Trains")
  wait(20s)
  tab.press("escape")
  expect tab.is_visible("Press to go on") and not is_held(tab)
  expect tags(tab) == ["left"]
}

test "a shuffle has as many cars as were asked for, and survives a reload" {
  tab = open_game("/")
  tab.click("Trains")
  tab.type("Cars to shuffle", "11")
  tab.click("Shuffle")
  drawn = cars(tab)
  tab.reload()
  expect cars(tab) == drawn and tab.count(css(".wagon")) == 11 and train_name(tab) == "A Special"
}

test "today's train is the same for everyone, and changes overnight" {
  (mine, yours) = (open_game("/"), open_game("/", browser: "phone"))
  pick(mine, "Today's Train")
  pick(yours, "Today's Train")
  expect cars(mine) == cars(yours)
  wait(24h)
  pick(mine, "Today's Train")
  expect cars(mine) != cars(yours) and train_name(mine) == "Today's Train"
}

fn train_for(day: Str) -> Text {
  timetable.code(timetable.daily(time.Date.parse(day) else panic("{day} isn't a date")))
}

// A page's clock starts just after 09:00 UTC on 2027-03-01.
test "today's train changes at the player's own midnight" {
  (zone, until_midnight, day, next_day) = each(
    ("Pacific/Honolulu", 1h, "2027-02-28", "2027-03-01"),
    ("Pacific/Kiritimati", 1h, "2027-03-01", "2027-03-02"),
    ("Asia/Kathmandu", 9h + 15m, "2027-03-01", "2027-03-02"),
  )
  tab = open_game("/", zone: zone)
  wait(until_midnight - 2m)
  pick(tab, "Today's Train")
  expect cars(tab) == train_for(day)
  wait(2m)
  pick(tab, "Today's Train")
  expect cars(tab) == train_for(next_day) and cars(tab) != train_for(day)
}

// Gives a score to each named train but these, and opens the page afresh.
fn come_back(tab: BrowserTab, unsorted: [Str]) {
  sorted = timetable.services.filter(it => not unsorted.has(it.name))
  scores = sorted.map(it => "\"{timetable.code(it.train)}\": 10").join(",")
  tab.store(:local, "logbook", `{"fewest_laps": {` + scores + "}}")
  tab.reload()
}

test "the page opens at the first named train that has no score, or else at the day's" {
  tab = open_game("/", zone: "Pacific/Honolulu")
  come_back(tab, ["Double Seam", "Tight Fit"])
  expect train_name(tab) == "Double Seam"
  come_back(tab, ["The Great Snarl"])
  expect train_name(tab) == "The Great Snarl"
  come_back(tab, [])
  expect train_name(tab) == "Today's Train" and cars(tab) == train_for("2027-02-28")
}

test "a broken link says so, and gives a train that can be played" {
  tab = open_game("/?train=1-1-2")
  expect tab.is_visible("That link has no train to sort, so here's another.")
  expect cars(tab) == "3-1-4-2"
}

test "after a run, the train can be shared and the next one sent for" {
  set_time_limit(120s)
  tab = open_game("/")
  play_to_verdict(tab, [[1, 2]])
  tab.click("Copy a link")
  expect (tab.copied() else "").ends_with("/?train=3-1-4-2")
  tab.click("Next train")
  expect train_name(tab) == "The Milk Run" and tab.is_visible("Press to start")
}

test "a train that has no name is followed by a shuffle of the same length" {
  set_time_limit(120s)
  tab = open_game("/?train=2-3-4-5-1")
  play_to_verdict(tab, [[1]])
  tab.click("Next train")
  expect tab.count(css(".wagon")) == 5 and cars(tab) != "2-3-4-5-1"
}

test "after several laps, the name, the link, another try and the next train go by the first order" {
  (button, expected) = each(("Try again", "3-5-1-4-2"), ("Next train", "7-3-1-5-6-2-4"))
  tab = open_game("/?train=3-5-1-4-2")
  play_to_verdict(tab, [[5, 1, 2], [1, 2, 3, 4]])
  expect train_name(tab) == "Double Seam"
  tab.click("Copy a link")
  expect (tab.copied() else "").ends_with("/?train=3-5-1-4-2")
  tab.click(button)
  expect cars(tab) == expected
}

test "the next train isn't the one that has just been played" {
  tab = open_game("/?train=2-3-1")
  for _ in 0..2 {
    played = cars(tab)
    leave_to_verdict(tab)
    tab.click("Next train")
    expect cars(tab) != played
  }
}

test "a shuffle isn't the train that's in the yard" {
  set_time_limit(120s)
  tab = open_game("/")
  for _ in 0..20 {
    before = cars(tab)
    tab.click("Trains")
    tab.type("Cars to shuffle", "3")
    tab.click("Shuffle")
    wait_out_double_press()
    expect cars(tab) != before
  }
}

test "picking a train twice takes just one Back to undo, and Forward brings it again" {
  tab = open_game("/")
  for _ in 0..2 { pick(tab, "Double Seam") }

  tab.back()
  expect train_name(tab) == "First Stitch"
  tab.forward()
  expect train_name(tab) == "Double Seam" and cars(tab) == "3-5-1-4-2"
  expect tab.is_visible("Press to start")
}
