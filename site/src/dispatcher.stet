// Chooses the train that's in the yard: the one that the player picks, or the one in the address.
import router
import ./calendar
import ./game
import ./link
import ./notices
import ./par { par }
import ./saved
import ./timetable { ShufflePar, ShuffleSize }
import ./train { Train }

// This is for an address that names no train. It's settled once, so that Back returns to it.
var home_train = saved.scores.next_to_sort() else timetable.daily(calendar.today)

pub live service = timetable.service_for(game.current.start, calendar.today)

fn put_in_yard(chosen: Train) {
  notices.set_lower_par_train(none)
  game.start_run(chosen)
}

// A train that the player picks goes in the address too, so that Back returns to the one before.
pub fn choose(chosen: Train) {
  put_in_yard(chosen)
  link.write_in_address(chosen)
}

// If no par is wanted, any will do.
pub fn choose_shuffled(size: ShuffleSize, wanted: ShufflePar?) {
  claim before choose(chosen) { chosen != old game.current.start }
  claim before choose(chosen) { chosen.cars.size == size }
  claim choose.calls.size == 1

  // The train has the par that's wanted, or else it's up for a notice.
  claim after choose(chosen) returned _ {
    if wanted is none or wanted == par(chosen) {
      notices.lower_par_train is none
    } else {
      notices.lower_par_train == chosen
    }
  }

  (seed, in_yard) = (Random.below(1 << 40), game.current.start)
  dealt = match wanted {
    none => timetable.shuffled(size, seed, unlike: in_yard)
    some(asked) => timetable.shuffled_with_par(size, asked, seed, in_yard)
  }

  choose(dealt)
  notices.set_lower_par_train(if wanted is none or wanted == par(dealt) { none } else { dealt })
}

pub fn choose_next() {
  claim before choose(chosen) { chosen != old game.current.start }
  claim before choose_shuffled(size, wanted) {
    size == max((old game.current.start).cars.size, 3) and wanted == par(old game.current.start)
  }

  last = game.current.start
  if timetable.after(last) is some(next) { return choose(next) }
  played_par = ShufflePar.of(par(last)) else panic("a train in the yard is never sorted")
  choose_shuffled(max(last.cars.size, 3), played_par)
}

task follow_address {
  restart on router.url

  linked = link.read_from_address() else @home_train
  if linked != game.current.start { put_in_yard(linked) }
}
