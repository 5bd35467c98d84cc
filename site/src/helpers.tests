// Steps that the page tests share. They play as a person does, by watching the picture.
import test_tabs { BrowserTab, becomes_true, css, open_blank_tab }

// The sound is off, since it would move a test from the simulated browser to a slower, real one.
pub fn open_game(address: Str, browser: Str = "tab") -> BrowserTab {
  tab = open_blank_tab(browser: browser)
  tab.store(:local, "sound", "false")
  tab.visit(address)
  tab
}

pub fn score(tab: BrowserTab) -> List<Text> { tab.texts(css(".patch dd")) }
pub fn coach(tab: BrowserTab) -> Text { tab.texts(css(".coach")).join("") }
pub fn is_held(tab: BrowserTab) -> Bool { tab.attribute(css("#switch"), "aria-pressed") == "true" }

// Where the middle of a car is drawn.
pub fn position(tab: BrowserTab, car: Int) -> (F64, F64) {
  transform = tab.attribute(css(".wagon[data-car='{car}']"), "transform") else panic("no such car")
  numbers = transform.replace("translate(", "").replace(")", "").split(' ').list()
  (numbers[0].to_float() else panic("no x"), numbers[1].to_float() else panic("no y"))
}

// The switch is at x = 1020 on the near side of the loop, and front wheels lead the middle by 16.
pub fn wait_until_past(tab: BrowserTab, car: Int) {
  expect becomes_true(20s, () => position(tab, car).0 > 1036.0)
  expect becomes_true(20s, () => position(tab, car).0 < 1036.0 and position(tab, car).1 > 250.0)
}

// Works the switch for one lap, in which the cars are expected to come in this order.
pub fn play_lap(tab: BrowserTab, order: [Int], lefts: [Int]) {
  for car in order {
    if lefts.has(car) { tab.key_down("space") }
    wait_until_past(tab, car)
    if lefts.has(car) { tab.key_up("space") }
  }
}
