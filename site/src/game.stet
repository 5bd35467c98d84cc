// The game that's being played: the run, the hands on the switch, and the clock that drives them.
import ./chalk
import ./lap { LapNumber, Side, longest_step }
import ./run { Run }
import ./saved
import ./sound
import ./timetable
import ./train { Train }

// After a pause, the player gets this long to set the switch before anything moves.
const count_in = 700ms

// Several things can hold the switch at once, and it springs back when the last lets go.
pub type Hand = keyboard(Text) | mouse | finger(Int)

pub var current = Run(timetable.services[0].train)
pub var is_rolling = false
var hands: List<Hand> = []
pub var shows_hint = false

// The moment, on the frames' clock, up to which the train has been rolled.
var rolled_until: F64? = none

pub live selected = if @hands.is_empty() { Side.right } else { Side.left }
pub live has_started = @current.lap.elapsed > 0 or @current.lap.number > @current.first_lap

// Whatever stops the train while it's crossing counts as a pause.
tested claim @is_rolling or not @current.is_crossing() or @current.paused_while_crossing

// An event can come between two frames, so the train is first brought up to the event's own time.
pub fn hold(hand: Hand, time: F64) {
  claim roll_until(time) called

  sound.play_switch()
  roll_until(time)
  if @current.is_over() { return }
  put_on(hand)
  @is_rolling = true
}

pub fn release(hand: Hand, time: F64) {
  claim if (old @hands).has(hand) { roll_until(time) called }

  if not @hands.has(hand) { return }
  sound.play_switch()
  roll_until(time)
  take_off(hand)
}

// The claims in app.stet say when these two may be called.
fn put_on(hand: Hand) {
  if not @hands.has(hand) { @hands.push(hand) }
}

fn take_off(hand: Hand) { @hands.retain(other => other != hand) }

pub fn set_paused(is_paused: Bool) {
  if is_paused { pause() } else { @is_rolling = @has_started and not @current.is_over() }
}

fn pause() {
  @current.note_pause()
  @is_rolling = false
  @rolled_until = none
}

// For whenever the page might not hear that a key or a finger has let go.
pub fn step_away() {
  pause()
  @hands = []
}

pub fn start_over() { start_run(@current.start) }

pub fn start_run(start: Train) { begin(Run(start)) }

pub fn go_back(number: LapNumber) { begin(@current.back_to(number)) }

pub fn redo_lap() {
  if @current.lap_to_redo() is some(number) { go_back(number) }
}

fn begin(take fresh: Run) {
  pause()
  @current = fresh
  @shows_hint = false
  chalk.rub_out_hinted_marks()
}

pub fn show_hint(is_shown: Bool) {
  if @current.is_coming_home() { return }
  @shows_hint = is_shown
  if is_shown { @current.note_hint() }
}

fn roll_until(time: F64) {
  // However late an event is, the clock isn't set back, so no stretch of time is rolled twice.
  claim if old @rolled_until is some(before) and time <= before {
    @rolled_until == before and identical(@current, old @current)
  }

  from = @rolled_until else return
  if time <= from { return }
  @rolled_until = time
  passed = @current.lap.passed
  @current.roll((time.floor() - from.floor()).to_int_clamped(0, longest_step), @selected)
  if @current.lap.passed > passed { after_car_passes(@current.lap.train.cars[passed]) }
  if @current.is_over() { step_away() }
}

fn after_car_passes(car: Int) {
  sound.play_car(car)
  if @current.lap.is_unzipped() { sound.play_train(@current.order.cars) }

  // The score is saved as the last car passes, in case the player doesn't wait for the braid.
  if @current.order.is_sorted() and @current.is_unaided() { saved.enter_score(@current) }
}

task roll {
  run while @is_rolling

  if @has_started { await sleep(count_in) }
  loop {
    now = await Window.next_frame()
    if @rolled_until is none { @rolled_until = now }
    roll_until(now)
  }
}

task pause_when_left {
  loop { await step_away_when_left() }
}

fn step_away_when_left() {
  // A page test can hide a tab, but can't take the focus from its window.
  claim before Window.wait_for(events) { events.has("blur") and events.has("visibilitychange") }
  claim after Window.wait_for(_) returned _ { step_away called }

  await Window.wait_for(["blur", "visibilitychange"])
  step_away()
}
