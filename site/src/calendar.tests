// Today's Train: which one it is, and when it stops being called that.
import clock { FakeClock }
import test_tabs { BrowserTab, css, wait }
import time
import ./timetable
import ./helpers {
  cars_in_yard, chalked, leave_to_verdict, longest_run, open_game, pick, play_to_verdict,
  set_choices, tiles, train_name,
}

with test_tabs

test "today's train is the same for everyone, and changes overnight" {
  (mine, yours) = (open_game("/"), open_game("/", browser: "phone"))
  pick(mine, "Today's Train")
  pick(yours, "Today's Train")
  expect cars_in_yard(mine) == cars_in_yard(yours)
  wait(24h)
  pick(mine, "Today's Train")
  expect cars_in_yard(mine) != cars_in_yard(yours) and train_name(mine) == "Today's Train"
}

test "today's train is the same whatever par is chosen" {
  tab = open_game("/")
  set_choices(tab, 8, each("Any", "1", "2", "3", "4"))
  tab.click(css(".departure", showing: "Today's Train"))
  expect tiles(tab) == [2, 3, 4, 5, 8, 6, 1, 9, 7, 10]
}

pub fn train_for(day: Str) -> Text {
  timetable.code(timetable.daily(time.Date.parse(day) else panic("{day} isn't a date")))
}

// A page's clock starts just after 09:00 UTC on 2027-03-01.
test "today's train changes at the player's own midnight" {
  (zone, until_midnight, day, next_day) = each(
    ("Pacific/Honolulu", 1h, "2027-02-28", "2027-03-01"),
    ("Pacific/Kiritimati", 1h, "2027-03-01", "2027-03-02"),
    ("Asia/Kathmandu", 9h + 15m, "2027-03-01", "2027-03-02"),
  )
  tab = open_game("/", zone: zone)
  wait(until_midnight - 2m)
  pick(tab, "Today's Train")
  expect cars_in_yard(tab) == train_for(day)
  wait(2m)
  pick(tab, "Today's Train")
  expect cars_in_yard(tab) == train_for(next_day) and cars_in_yard(tab) != train_for(day)
}

// This is 23:50 UTC on 2027-01-08.
const late_evening = 1_799_452_200_000

test "in the morning, last night's train is a special, and is as it was left"
    with Clock = FakeClock { ms: late_evening } {
  set_time_limit(120s)
  tab = open_game("/")
  pick(tab, "Today's Train")
  tab.click("Chalk car 1")
  expect train_name(tab) == "Today's Train" and tiles(tab) == [9, 2, 7, 1, 10, 8, 5, 3, 6, 4]
  tab.hide()
  wait(9h)
  tab.show()
  expect train_name(tab) == "A Special" and tiles(tab) == [9, 2, 7, 1, 10, 8, 5, 3, 6, 4]
  expect tab.is_visible("Press to start") and chalked(tab) == [1]
  play_to_verdict(tab, [[1, 5, 6, 9, 10], [1, 2, 3, 4, 9, 10], [1, 2, 3, 4, 5, 6, 7, 8]])
  expect train_name(tab) == "A Special" and tab.name_of(css(".award .stars")) == "3 of 3 stars"
  tab.click("Trains")
  expect tab.name_of(css("li:nth-child(11) .stars")) == "0 of 3 stars"
  tab.click(css(".departure", showing: "Today's Train"))
  expect train_name(tab) == "Today's Train" and tiles(tab) == [10, 3, 2, 4, 1, 8, 6, 5, 9, 7]
}

test "a train that's rolling at midnight loses its name, and rolls on"
    with Clock = FakeClock { ms: late_evening } {
  tab = open_game("/")
  tab.set_frame_rate(4)
  pick(tab, "Today's Train")
  wait(9m + 55s)
  tab.press("space")
  wait(4s)
  expect train_name(tab) == "Today's Train"
  wait(60s)
  expect train_name(tab) == "A Special" and tab.is_visible("Sending right")
}

type Screen = yard | board | verdict

// Whether the train in the yard is named as today's. The board does that by marking its row.
fn is_called_todays(tab: BrowserTab) -> Bool {
  is_named = train_name(tab) == "Today's Train"
  if tab.count(css(".panel")) > 0 {
    expect is_named == (tab.count(css("[aria-current]", showing: "Today's Train")) == 1)
  }

  is_named
}

test "on every screen the name goes by the player's calendar, at once if they've been away" {
  set_time_limit(120s)
  screen = each(Screen.all)
  (is_away, after_midnight) = each((true, 1s), (true, 9h), (false, 1m))

  // A page's clock starts just after 09:00 UTC, which is 23:00 in Honolulu.
  tab = open_game("/", zone: "Pacific/Honolulu")
  pick(tab, "Today's Train")
  var elapsed = 501ms
  if screen == :board { tab.click("Trains") }
  if screen == :verdict {
    leave_to_verdict(tab)
    elapsed += longest_run
  }

  wait(1h - elapsed - 2s)
  expect is_called_todays(tab)
  if is_away { tab.hide() }
  wait(2s + after_midnight)
  if is_away { tab.show() }
  expect not is_called_todays(tab)
}
