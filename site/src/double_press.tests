// The second half of a double click or a double tap.
import test_tabs { BrowserTab, css, wait }
import ./helpers {
  between_laps, leave_to_verdict, middle, open_game, play_lap, play_laps, play_to_verdict, score,
  train_name,
}

with test_tabs

fn click_at(tab: BrowserTab, spot: (F64, F64)) {
  tab.point_at(css("main"), spot.0, spot.1)
  tab.pointer_down()
  tab.pointer_up()
}

type Sequel = third_click | space | big_button

test "a double click on Next train leaves the train waiting for another press" {
  set_time_limit(120s)
  tab = open_game("/")
  play_to_verdict(tab, [[1, 2]])
  spot = middle(tab.bounding_box("Next train"))
  click_at(tab, spot)
  wait(150ms)
  match each(Sequel.all) {
    :third_click => {
      click_at(tab, spot)
      expect train_name(tab) == "The Milk Run" and tab.is_visible("Press to start")
      expect tab.count(css(".play [aria-pressed=true]")) == 0
      wait(450ms)
      click_at(tab, spot)
    }
    :space => tab.press("space")
    :big_button => tab.click(css("#switch"))
  }

  expect tab.is_visible("Sending right")
}

test "two quick clicks on Redo lap still go back twice" {
  set_time_limit(120s)
  tab = open_game("/?train=2-1")
  tab.resize(390, 800)
  play_laps(tab, [[], []])
  wait(between_laps)
  play_lap(tab, [2], [])
  spot = middle(tab.bounding_box("Redo lap"))
  for lap in ["3", "2"] {
    click_at(tab, spot)
    expect score(tab)[0] == lap and tab.is_visible("Press to start")
    wait(150ms)
  }
}

test "a key isn't half of a double click, even with the pointer resting on its button" {
  set_time_limit(120s)
  tab = open_game("/")
  tab.resize(1280, 800)
  leave_to_verdict(tab)
  expect tab.texts(css(".primary")) == ["Try again"]
  spot = middle(tab.bounding_box("Next train"))
  tab.hover("Next train")
  tab.press_in("Next train", "enter")
  wait(150ms)
  click_at(tab, spot)
  expect train_name(tab) == "The Milk Run" and tab.is_visible("Sending right")
}
