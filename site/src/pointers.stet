// Watches the fingers on the whole window, for what no one button can see.
import browser

var fingers = Set<Int>()

// Whether two have been down together, since the last time that one landed alone.
pub var has_had_two_fingers = false

pub fn listen() {
  window.on_pointerdown(event => land(event), capture: true)
  window.on_pointerup(event => _ = @fingers.swap_remove(event.pointer_id), capture: true)
  window.on_pointercancel(event => _ = @fingers.swap_remove(event.pointer_id), capture: true)
}

fn land(event: browser.PointerEvent) {
  if event.pointer_type == "mouse" { return }
  _ = @fingers.add(event.pointer_id)
  @has_had_two_fingers = @fingers.size > 1
}
