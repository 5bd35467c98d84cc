// The player's best score for each train.
import json { Json }
import ./lap { LapNumber }
import ./par { after_laps, par }
import ./run { Run }
import ./timetable { code, services }
import ./train { Train, is_in_order }

pub data Logbook { fewest_laps: Map<Text, LapNumber> = Map() }
Logbook is Json

pub fn Logbook.best(self, start: Train) -> LapNumber? { @fewest_laps.get(code(start)) }

// This takes the whole run, so that a caller can't pair a score with the wrong train.
pub fn Logbook.enter(edit self, run: Run) {
  // A run that's unsorted, hinted, paused while crossing or practice never changes a score.
  spec is_sorted = is_in_order(after_laps(run.start.cars, run.laps)) and run.laps.size > 0
  claim if is_sorted and not run.had_hint and not run.paused_while_crossing and run.first_lap == 1 {
    @best(run.start) == min(run.laps.size, (old self).best(run.start) else run.laps.size)
  } else {
    identical(self, old self)
  }

  // No other train gains a score or loses one.
  claim every other: Train { other == run.start or @best(other) == (old self).best(other) }

  // A poor run never spoils a score, for this train or another.
  claim every name, earlier in old @fewest_laps {
    @fewest_laps.get(name) is some(now) and now <= earlier
  }

  if not (run.order.is_sorted() and run.is_unaided()) { return }
  laps = LapNumber.of(run.laps.size) else return  // A train that came sorted has run no laps.
  prove every other: Train { other == run.start or code(other) != code(run.start) } by {
    timetable.codes_differ(other, run.start)
  }

  @fewest_laps[code(run.start)] = min(laps, @best(run.start) else laps)
}

pub fn Logbook.stars(self, start: Train) -> Int {
  stars_for(@best(start).map(laps => laps - par(start)))
}

pub fn stars_for(laps_over_par: Int?) -> Int {
  match laps_over_par {
    none => 0
    some(0) => 3
    some(1) => 2
    some(_) => 1
  }
}

// The first named train that has never been sorted.
pub fn Logbook.next_to_sort(self) -> Train? {
  (try services.first_where(it => @best(it.train) is none)).train
}
