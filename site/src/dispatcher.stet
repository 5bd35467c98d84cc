// Chooses the train that's in the yard, and keeps it in the address so that it can be shared.
import browser
import router
import time
import widgets/toasts
import ./game
import ./par { par }
import ./saved
import ./timetable { ShufflePar, ShuffleSize }
import ./train { Train }

pub var today = local_date()

// This is for an address that names no train. It's settled once, so that Back returns to it.
var home_train = saved.scores.next_to_sort() else timetable.daily(local_date())

// The train in the yard, if it was dealt in place of one with a higher par.
var stand_in: Train? = none

pub live service = timetable.service_for(game.current.start, @today)

fn local_date() -> time.Date { time.date(Clock.now() + 1m * Window.utc_offset_minutes()) }

pub fn check_date() { @today = local_date() }

// One long sleep until midnight would end late if the computer slept, or its clock was changed.
task follow_calendar {
  loop {
    await sleep(30s)
    check_date()
  }
}

task check_date_on_return {
  loop {
    await Window.wait_for(["focus", "visibilitychange", "pageshow"])
    check_date()
  }
}

fn load(chosen: Train) {
  @stand_in = none
  game.load(chosen)
}

pub fn send(chosen: Train) {
  load(chosen)
  if router.query("train") != timetable.code(chosen) {
    router.push("?train={timetable.code(chosen)}")
  }
}

// If no par is wanted, any will do.
pub fn send_shuffled(size: ShuffleSize, wanted: ShufflePar?) {
  claim before send(chosen) { chosen != old game.current.start }
  claim before send(chosen) { chosen.cars.size == size }
  claim send.calls.size == 1

  // The train has the par that's wanted, or else it's up for a notice.
  claim after send(chosen) returned _ {
    if wanted is none or wanted == par(chosen) { @stand_in is none } else { @stand_in == chosen }
  }

  (seed, in_yard) = (Random.below(1 << 40), game.current.start)
  dealt = match wanted {
    none => timetable.shuffled(size, seed, unlike: in_yard)
    some(asked) => timetable.shuffled_with_par(size, asked, seed, in_yard)
  }

  send(dealt)
  @stand_in = if wanted is none or wanted == par(dealt) { none } else { dealt }
}

// The notice has to go when its train does, and only a toast with a button can be taken back.
task give_par_notice {
  restart on @stand_in

  dealt = @stand_in else return
  notice = "Here's a train with par {par(dealt)} instead."
  _ = await toasts.show_with_button(notice, "OK", duration: 5s)
}

pub fn send_next() {
  claim before send(chosen) { chosen != old game.current.start }
  claim before send_shuffled(size, wanted) {
    size == max((old game.current.start).cars.size, 3) and wanted == par(old game.current.start)
  }

  last = game.current.start
  if timetable.after(last) is some(next) { return send(next) }
  played_par = ShufflePar.of(par(last)) else panic("a train in the yard is never sorted")
  send_shuffled(max(last.cars.size, 3), played_par)
}

task follow_address {
  restart on router.url

  linked = linked_train() else @home_train
  if linked != game.current.start { load(linked) }
}

fn linked_train() -> Train? {
  found = timetable.from_code(try router.query("train"))
  if found is none {
    toasts.show("That link has no train to sort, so here's another.")
  }

  found
}

pub action copy_link() {
  skip if running

  here = window.location
  link = "{here.origin}{here.pathname}?train={timetable.code(game.current.start)}"
  if await Clipboard.write(link) {
    toasts.show("The link to this train is copied.", kind: :success)
  } else {
    toasts.show("This browser wouldn't copy it. The link is {link}", kind: :warning, duration: 0s)
  }
}
