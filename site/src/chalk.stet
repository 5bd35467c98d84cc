// The player's plan, as chalk marks on the cars that they mean to send left. Marks are only a
// reminder, and never move the switch.
import ./game
import ./train { Train }

// Marks belong to an order of the cars, so they're still there on a second try.
var marks_by_order = Map<Train, List<Int>>()

// After a hint, changes go here instead, and last only for the run.
var hinted_marks_by_order = Map<Train, List<Int>>()

pub live marks: List<Int> = if game.current.is_coming_home() {
  []
} else if game.shows_hint {
  game.current.hint()
} else {
  @hinted_marks_by_order.get(game.current.order)
    else @marks_by_order.get(game.current.order)
    else []
}

// Changing one of the hint's marks makes the rest of them the player's own, for this run.
pub fn set(car: Int, is_marked: Bool) {
  if game.current.is_coming_home() { return }
  others = @marks.filter(other => other != car)
  changed = if is_marked { others + [car] } else { others }
  if game.current.had_hint {
    @hinted_marks_by_order[game.current.order] = changed
  } else {
    @marks_by_order[game.current.order] = changed
  }

  game.show_hint(false)
}

pub fn rub_out_hinted_marks() { @hinted_marks_by_order.clear() }
