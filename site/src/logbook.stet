// The player's best score for each train.
import json { Json }
import ./lap { LapNumber }
import ./par { par }
import ./timetable { code, services }
import ./train { Train }

pub data Logbook { fewest_laps: Map<Text, LapNumber> = Map() }
Logbook is Json

pub fn Logbook.best(self, start: Train) -> LapNumber? { @fewest_laps.get(code(start)) }

pub fn Logbook.enter(edit self, start: Train, laps: LapNumber) {
  claim @best(start) == min(laps, (old self).best(start) else laps)

  // A poor run never spoils a score, for this train or another.
  claim every name, earlier in old @fewest_laps {
    @fewest_laps.get(name) is some(now) and now <= earlier
  }

  @fewest_laps[code(start)] = min(laps, @best(start) else laps)
}

pub fn Logbook.stars(self, start: Train) -> Int {
  stars_for(@best(start).map(laps => laps - par(start)))
}

pub fn stars_for(laps_over_par: Int?) -> Int {
  match laps_over_par {
    none => 0
    some(0) => 3
    some(1) => 2
    some(_) => 1
  }
}

// The first named train that has never been sorted.
pub fn Logbook.next_to_sort(self) -> Train? {
  (try services.first_where(it => @best(it.train) is none)).train
}
