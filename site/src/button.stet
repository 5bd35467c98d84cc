// A button that also works while another finger holds the switch. A browser may send no click for
// such a touch, so this acts as the finger lifts, and stops any click that would follow.
import ./game

pub view Button(disabled: Bool = false, children: view(), on.press, ...button) {
  var is_second_finger = false

  <button
    ...
    disabled={disabled}
    on.click={on.press()}
    on.pointerdown={@is_second_finger = event.touch and game.is_held_by_finger}
    on.pointerup={if @is_second_finger and not disabled and is_inside(event) { on.press() }}
    on.touchend={if @is_second_finger { event.prevent_default() }}
  >
    children()
  </button>
}

fn is_inside(event: PointerEvent) -> Bool {
  0.0 <= event.x <= event.width and 0.0 <= event.y <= event.height
}
