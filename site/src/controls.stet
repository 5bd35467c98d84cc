// The buttons that stand beside the big one: Redo lap, Pause and Start over.
import icons { Icon }
import ./button { Button }
import ./game

pub view RedoButton() {
  <Button class="redo" disabled={game.current.lap_to_redo() is none} on.press={game.redo_lap()}>
    <Icon name={icons.undo_2}/><span class="label">"Redo lap"</span>
  </Button>
}

pub view RunButtons() {
  live is_paused = game.has_started and not game.is_rolling
  live is_fresh = not game.has_started and game.current.is_unaided()

  <div class="run-buttons">
    <Button disabled={not game.has_started} is_on={@is_paused} on.press={game.set_paused(value)}>
      <Icon name={if @is_paused { icons.play } else { icons.pause }}/>
      <span class="label">
        if @is_paused { "Resume" } else { "Pause" }
      </span>
    </Button>
    <Button disabled={@is_fresh} on.press={game.start_over()}>
      <Icon name={icons.rotate_ccw}/><span class="label">"Start over"</span>
    </Button>
  </div>
}
