// What the page says about a run.
import ./lap { max_laps }
import ./par { par }
import ./run { Run, no_lost_lap_is_won_back, nothing_beats_the_hint }
import ./weave { Row, Strand }

pub fn laps(count: Int) -> Text { count.with_noun("lap", "laps") }

pub fn progress(run: Run) -> Text {
  if run.order.is_sorted() { return "All in order. Zipping up!" }
  if run.is_coming_home() { return "That was the last of your {max_laps} laps." }
  if run.is_losing_par() { return "Par has slipped away." }
  if run.laps.is_empty() {
    return "Each car takes its branch as its front wheels reach the switch."
  }

  // These words are about the order as a whole, so they hold still while the train is crossing.
  needed = par(run.order).with_noun("more lap", "more laps")
  finish = run.best_finish_before_crossing()
  if finish == par(run.start) { return "Still on par. This order needs {needed}." }
  if finish > max_laps {
    return "This order needs {needed}, and the shift ends sooner."
  }

  "Par has slipped away. This order needs {needed}."
}

// The fewest laps that the run can take, if the `planned` ones go left of the cars still to come.
spec fn finish_with(run: Run, planned: [Int]) -> Int {
  run.laps.size + 1 + par(run.forecast(planned))
}

// "Still on par" means that there's a way to make it, and "slipped away" that there's none.
pub proof fn progress_is_true(run: Run, planned: List<Int>) {
  claim if progress(run).starts_with("Still on par") {
    finish_with(run, run.hint()) <= par(run.start)
  }

  claim if progress(run).starts_with("Par") { finish_with(run, planned) > par(run.start) }

  nothing_beats_the_hint(run, planned)
  no_lost_lap_is_won_back(run, planned)
}

pub fn practice(run: Run) -> Text {
  "Practice from lap {run.first_lap}. It isn't saved and earns no stars."
}

pub fn paused(run: Run) -> Text {
  if run.is_practice() or not run.is_crossing() { return "Paused. Take your time to plan." }
  "Paused while the train is crossing, so this run isn't saved and earns no stars."
}

// The verdict shows this in place of the stars.
pub fn why_no_stars(run: Run) -> Text? {
  claim (result is none)
    == (not run.had_hint and not run.paused_while_crossing and run.first_lap == 1)

  if run.is_practice() {
    return "That was practice. Sort it from lap 1 to earn stars."
  }

  match (run.had_hint, run.paused_while_crossing) {
    (false, false) => none
    (true, false) => "You had a hint. Sort it without one to earn stars."
    (false, true) => "You paused while the train was crossing. Sort it without that to earn stars."
    (true, true) => "You had a hint, and paused while the train was crossing. Sort it without either to earn stars."
  }
}

pub fn verdict(run: Run) -> Text {
  over = run.laps_over_par() else return "The zipper stuck"
  if over == 0 { "Right on par!" } else { "{over} over par" }
}

pub fn summary(run: Run) -> Text {
  (taken, fewest) = (laps(run.laps.size), par(run.start))
  over = run.laps_over_par() else return "Still jumbled after {taken}. It can be done in {fewest}."
  comparison = if over == 0 { "It can't be done in fewer." } else { "It can be done in {fewest}." }
  "You sorted {run.start.cars.size} cars in {taken}. {comparison}"
}

// In the order that they happened.
pub fn slips(woven: [Row]) -> List<Text> {
  var lines = List<Text>()
  for index, row in woven {
    for strand in row.strands.filter(strand => strand.is_slip) {
      lines.push("Lap {index + 1}: car {strand.car} went {strand.side.name}, and cost a lap.")
    }
  }

  lines
}

pub fn journey(strands: [Strand]) -> Text {
  first = strands.first() else return ""
  moves = strands.map(strand => "{strand.side.name} to {ordinal(strand.to + 1)}").join(", then ")
  "Car {first.car} started {ordinal(first.from + 1)}, and went {moves}."
}

// No train is long enough to need "21st".
fn ordinal(number: Int) -> Text {
  match number {
    1 => "1st"
    2 => "2nd"
    3 => "3rd"
    else => "{number}th"
  }
}
