// The board that "Trains" opens. What it deals is tested in dispatcher.tests.
import test_tabs { css, wait }
import ./helpers { dealt, is_held, open_game, tags }

with test_tabs

test "the board gives each train's length and par" {
  tab = open_game("/")
  tab.click("Trains")
  expect tab.texts(css(".departure small"))[1..4]
    == ["7 cars, par 1", "5 cars, par 2", "7 cars, par 2"]
}

test "opening the board pauses the run, and closing it loses nothing" {
  tab = open_game("/")
  tab.key_down("space")
  wait(3500ms)
  tab.click("Trains")
  wait(20s)
  tab.press("escape")
  expect tab.is_visible("Press to go on") and not is_held(tab)
  expect tags(tab) == ["left"]
}

test "the cars, the par and Shuffle fit a small window, and the notice covers no control" {
  set_time_limit(120s)
  (width, height) = each((320, 540), (568, 320), (1024, 768))
  tab = open_game("/")
  tab.resize(width, height)
  tab.click("Trains")
  expect not tab.overflows_horizontally(css("html"))
    and not tab.overflows_horizontally(css(".panel"))
  expect tab.bounding_box("Cars to shuffle").width >= 100.0
  expect tab.texts(css("option")) == ["Any", "1", "2", "3", "4"]
  tab.focus("Cars to shuffle")
  for key in [
    "end", "left", "left", "left", "left", "left", "tab", "down", "down", "down", "down", "tab",
    "enter",
  ] {
    tab.press(key)
  }

  expect dealt(tab) == (7, "3", ["Here's a train with par 3 instead."])
  notice = tab.bounding_box(css(".toast"))
  expect not tab.bounding_boxes(css("main > header button, .play button"))
    .any(box => box.overlaps(notice))
}
