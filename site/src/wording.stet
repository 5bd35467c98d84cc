// What the page says about a run.
import ./lap { max_laps }
import ./par { par }
import ./run { Run }

pub fn laps(count: Int) -> Text { count.with_noun("lap", "laps") }

pub fn progress(run: Run) -> Text {
  if run.order.is_sorted() { return "All in order. Zipping up!" }
  if run.is_coming_home() { return "That was the last of your {max_laps} laps." }
  if run.laps.is_empty() {
    return "Each car takes its branch as its front wheels reach the switch."
  }

  needed = par(run.order).with_noun("more lap", "more laps")
  if run.best_finish() == par(run.start) { return "Still on par. This order needs {needed}." }
  if run.best_finish() > max_laps {
    return "This order needs {needed}, and the shift ends sooner."
  }

  "Par has slipped away. This order needs {needed}."
}
