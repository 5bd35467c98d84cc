// Counts the fingers on the screen. A browser sends no click once two have been down together.
import browser

var down = Set<Int>()

// Whether two have been down together, since the last time that one landed alone.
pub var have_overlapped = false

pub fn listen() {
  window.on_pointerdown(event => land(event), capture: true)
  window.on_pointerup(event => lift(event), capture: true)
  window.on_pointercancel(event => lift(event), capture: true)
}

fn land(event: browser.PointerEvent) {
  if event.pointer_type == "mouse" { return }
  _ = @down.add(event.pointer_id)
  @have_overlapped = @down.size > 1
}

fn lift(event: browser.PointerEvent) { _ = @down.swap_remove(event.pointer_id) }
