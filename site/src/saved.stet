// What the browser keeps between visits.
import storage
import ./logbook { Logbook }
import ./run { Run }

live logbook_slot = storage.slot("logbook", Logbook {})
live sound_slot = storage.slot("sound", true)

pub live scores = @logbook_slot.value
pub live has_sound = @sound_slot.value

pub fn enter_score(run: Run) { @logbook_slot.change(it => it.enter(run)) }

pub fn set_sound(is_on: Bool) { @sound_slot.set(is_on) }
