// Chooses the train that's in the yard, and keeps it in the address so that it can be shared.
import browser
import router
import time
import widgets/toasts
import ./game
import ./saved
import ./timetable { ShuffleSize }
import ./train { Train }

pub var today = local_date()

// This is for an address that names no train. It's settled once, so that Back returns to it.
var home_train = saved.scores.next_to_sort() else timetable.daily(local_date())

pub live service = timetable.service_for(game.current.start, @today)

fn local_date() -> time.Date { time.date(Clock.now() + 1m * Window.utc_offset_minutes()) }

pub fn check_date() { @today = local_date() }

pub fn send(chosen: Train) {
  game.load(chosen)
  if router.query("train") != timetable.code(chosen) {
    router.push("?train={timetable.code(chosen)}")
  }
}

pub fn send_shuffled(size: ShuffleSize) {
  claim before send(chosen) { chosen != old game.current.start }

  send(timetable.shuffled(size, Random.below(1 << 40), unlike: game.current.start))
}

pub fn send_next() {
  claim before send(chosen) { chosen != old game.current.start }

  last = game.current.start
  if timetable.after(last) is some(next) { return send(next) }
  send_shuffled(max(last.cars.size, 3))
}

task follow_address {
  restart on router.url

  linked = linked_train() else @home_train
  if linked != game.current.start { game.load(linked) }
}

fn linked_train() -> Train? {
  found = timetable.from_code(try router.query("train"))
  if found is none {
    toasts.show("That link has no train to sort, so here's another.")
  }

  found
}

pub action copy_link() {
  skip if running

  here = window.location
  link = "{here.origin}{here.pathname}?train={timetable.code(game.current.start)}"
  if await Clipboard.write(link) {
    toasts.show("The link to this train is copied.", kind: :success)
  } else {
    toasts.show("This browser wouldn't copy it. The link is {link}", kind: :warning, duration: 0s)
  }
}
