// Steps that the page tests share. They play as a person does, by watching the picture.
import test_tabs { BoundingBox, BrowserTab, becomes_true, css, open_blank_tab, wait }

// These times are the tests' own, and aren't read from the game, so that a change there is noticed.

// From a lap's last car taking its branch to the start of the next lap, or to the verdict.
pub const between_laps = 5600ms

// Ten laps of twelve cars take 125 seconds.
pub const longest_run = 150s

// By these times a train of four cars has crossed the switch in that lap, but hasn't come round.
pub const late_in_lap_nine = 78s
pub const late_in_lap_ten = 85s

// The sound is off, since it would move a test from the simulated browser to a slower, real one.
pub fn open_game(address: Str, browser: Str = "tab", zone: Str = "UTC") -> BrowserTab {
  tab = open_blank_tab(browser: browser)
  tab.set_time_zone(zone)
  tab.store(:local, "sound", "false")
  tab.visit(address)
  tab
}

// For a test that needs the browser's own handling of keys, the focus or tooltips. Stet has no step
// that asks for that, but it moves any test that measures the page.
pub fn use_real_browser(tab: BrowserTab) { _ = tab.bounding_box(css("main")) }

// The first train is 3 1 4 2, and its cars reach the switch 3.28, 4.10, 4.92 and 5.74 seconds in.
pub fn start_first_train() -> BrowserTab {
  tab = open_game("/")
  tab.press("space")
  tab
}

// The name on the scoreboard, or at the verdict.
pub fn train_name(tab: BrowserTab) -> Text { tab.texts(css(".scoreboard h2, .service")).join("") }

// The cars in the yard's drawing, written as in a link.
pub fn cars_in_yard(tab: BrowserTab) -> Text { tab.texts(css(".wagon")).join("-") }

pub fn notices_shown(tab: BrowserTab) -> List<Text> {
  tab.texts(css(".toast")).map(toast => Text(toast.cut_text("OK").0.trim()))
}

pub fn score(tab: BrowserTab) -> List<Text> { tab.texts(css(".scoreboard dd")) }
pub fn advice(tab: BrowserTab) -> Text { tab.texts(css(".advice")).join("") }
pub fn is_held(tab: BrowserTab) -> Bool { tab.attribute(css("#switch"), "aria-pressed") == "true" }

pub fn set_switch(tab: BrowserTab, is_left: Bool) {
  if is_left == is_held(tab) { return }
  if is_left { tab.key_down("space") } else { tab.key_up("space") }
}

// Any sooner, the page would ask where the next click is, which moves the test to a real browser.
pub fn wait_out_double_press() { wait(501ms) }

pub fn pick(tab: BrowserTab, title: Str) {
  tab.click("Trains")
  tab.click(css(".departure", showing: title))
  wait_out_double_press()
}

// Opens "Trains", and chooses the number of cars and the par for a shuffle.
pub fn set_choices(tab: BrowserTab, size: Int, wanted: Str) {
  tab.click("Trains")
  tab.type("Cars to shuffle", "{size}")
  tab.type("Par", wanted)
}

pub fn shuffle(tab: BrowserTab, size: Int, wanted: Str) {
  set_choices(tab, size, wanted)
  tab.click("Shuffle")
  wait_out_double_press()
}

// The number of cars in the yard, the par on the scoreboard, and the notices.
pub fn dealt(tab: BrowserTab) -> (Int, Text, List<Text>) {
  (tab.count(css(".wagon")), score(tab)[1], notices_shown(tab))
}

pub fn middle(box: BoundingBox) -> (F64, F64) {
  (box.x + box.width / 2.0, box.y + box.height / 2.0)
}

// The points in a path or a translation.
pub fn points(tab: BrowserTab, selector: Str, attribute: Str) -> List<(F64, F64)> {
  var text = tab.attribute(css(selector), attribute) else panic("{selector} has no {attribute}")
  for mark in ["translate(", "M", "L"] { text = text.replace(mark, " ") }

  (listed, _) = text.cut(')')
  numbers = listed.words().list().map(word => word.to_float() else panic("{word} isn't a number"))
  List.filled_by(numbers.size / 2, i => (numbers[2 * i], numbers[2 * i + 1]))
}

// Where the middle of a car is drawn.
pub fn position(tab: BrowserTab, car: Int) -> (F64, F64) {
  points(tab, ".wagon[data-car='{car}']", "transform")[0]
}

// The switch is at x = 1020 on the near side of the loop, and front wheels lead the middle by 16.
pub fn wait_until_past(tab: BrowserTab, car: Int) {
  expect becomes_true(20s, () => position(tab, car).0 > 1036.0)
  expect becomes_true(20s, () => position(tab, car).0 < 1036.0 and position(tab, car).1 > 250.0)
}

// Works the switch for one lap, in which the cars are expected to come in this order.
pub fn play_lap(tab: BrowserTab, order: [Int], lefts: [Int]) {
  for car in order {
    if lefts.has(car) { tab.key_down("space") }
    wait_until_past(tab, car)
    if lefts.has(car) { tab.key_up("space") }
  }
}

// Reads a car's thread from the drawing, as its column, the way it swings and its next column.
pub fn thread(tab: BrowserTab, car: Int) -> List<Text> {
  List.filled_by(tab.count(css(".lap")), index => {
    path = tab.attribute(css(".lap:nth-of-type({index + 1}) [data-car='{car}'] .yarn"), "d") else ""
    numbers =
      path.replace("M", "").replace("C", "").split(' ').list().filter_map(word => word.to_int())
    (top, branch, bottom) = (numbers[0], numbers[6], numbers[12])
    side = if branch < bottom { "left" } else { "right" }
    "{top / 46 + 1} {side} {bottom / 46 + 1}"
  })
}

// Plays these laps one after another, from the press that starts the train.
pub fn play_laps(tab: BrowserTab, plan: [List<Int>]) {
  tab.set_frame_rate(10)
  tab.press("space")
  for index, lefts in plan {
    if index > 0 { wait(between_laps) }
    play_lap(tab, tiles(tab), lefts)
  }
}

pub fn wait_for_verdict() { wait(between_laps + 400ms) }

pub fn play_to_verdict(tab: BrowserTab, plan: [List<Int>]) {
  play_laps(tab, plan)
  wait_for_verdict()
}

// Starts the train, and lets every car go right for this long.
pub fn leave_alone(tab: BrowserTab, time: Duration) {
  tab.set_frame_rate(4)
  tab.press("space")
  wait(time)
}

pub fn leave_to_verdict(tab: BrowserTab) { leave_alone(tab, longest_run) }

pub fn tiles(tab: BrowserTab) -> List<Int> {
  tab.texts(css(".tile")).filter_map(car => car.to_int())
}

// The cars whose tiles are chalked, from the front. The same ones have to be chalked in the yard.
pub fn chalked(tab: BrowserTab) -> List<Int> {
  on_tiles = tab.texts(css(".tiles [aria-pressed=true]"))
  expect tab.texts(css(".wagon:has(.chalk)")).sorted() == on_tiles.sorted()
  on_tiles.filter_map(car => car.to_int())
}

// The words under the tiles, from the front, which are "left", "right" or "hold".
pub fn tags(tab: BrowserTab) -> List<Text> { tab.texts(css(".tiles .tag")) }

pub fn listed_slips(tab: BrowserTab) -> List<Text> { tab.texts(css(".slips :is(li, p)")) }

// For each lap of the braid, the cars whose threads have a cross.
pub fn marked_slips(tab: BrowserTab) -> List<List<Text>> {
  List.filled_by(tab.count(css(".lap")), index => {
    tab.texts(css(".lap:nth-of-type({index + 1}) .slip + .bead")).sorted()
  })
}
