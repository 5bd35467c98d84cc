// What the browser keeps between visits.
import storage
import ./lap { LapNumber }
import ./logbook { Logbook }
import ./train { Train }

live logbook_slot = storage.slot("logbook", Logbook {})

pub live scores = @logbook_slot.value

pub fn enter_score(start: Train, laps: LapNumber) {
  @logbook_slot.change(it => it.enter(start, laps))
}
