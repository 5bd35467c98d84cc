// Each car has a note, so that a sorted train plays a rising scale.
import browser
import ./saved

const pentatonic = [0, 2, 4, 7, 9]
const middle_c = 261.63

var audio: AudioContext? = none

// A browser only lets sound begin during a press or a release, so the switch makes the first one.
pub fn play_switch() {
  if not saved.has_sound { return }
  if @audio is none and window.supports("AudioContext") { @audio = AudioContext() }
  ring(110.0, seconds: 0.06)
}

// Until the browser allows sound, notes would wait, and then all ring at once.
pub fn play_car(car: Int, delay: F64 = 0.0) {
  context = @audio else return
  if context.state == :running { ring(frequency(car), delay: delay) }
}

pub fn play_train(cars: [Int]) {
  for place, car in cars { play_car(car, delay: 0.9 + 0.11 * F64(place)) }
}

fn frequency(car: Int) -> F64 {
  semitones = 12 * ((car - 1) / pentatonic.size) + pentatonic[(car - 1) % pentatonic.size]
  middle_c * 2.0.pow(F64(semitones) / 12.0)
}

fn ring(hertz: F64, delay: F64 = 0.0, seconds: F64 = 0.6) {
  context = @audio else return
  if not saved.has_sound { return }
  start = context.current_time + delay
  tone = OscillatorNode(context, frequency: hertz, type: :triangle)
  volume = GainNode(context)
  volume.gain.set_value_at_time(0.16, start)
  volume.gain.exponential_ramp_to_value_at_time(0.001, start + seconds)
  tone.connect(volume)
  volume.connect(context.destination)
  tone.start(start)
  tone.stop(start + seconds)
}

// Car 5 is concert A, and car 10 is an octave above it.
expect frequency(5).round() == 440.0 and frequency(10).round() == 880.0
