// Keeps today's date, by the player's own calendar, for as long as the page is open.
import time

pub var today = local_date()

fn local_date() -> time.Date { time.date(Clock.now() + 1m * Window.utc_offset_minutes()) }

pub fn check_date() { @today = local_date() }

// One long sleep until midnight would end late if the computer slept, or its clock was changed.
task check_date_often {
  loop {
    await sleep(30s)
    check_date()
  }
}

task check_date_on_return {
  loop {
    await Window.wait_for(["focus", "visibilitychange", "pageshow"])
    check_date()
  }
}
