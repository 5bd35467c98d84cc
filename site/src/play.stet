// The screen on which a train is sorted.
import ./chalk
import ./controls { RedoButton, RunButtons }
import ./dispatcher
import ./game
import ./scoreboard { Scoreboard }
import ./switch { BigButton, SwitchArea }
import ./tiles { HintButton, Tiles }
import ./wording
import ./yard { Yard }

// The style sheets use the same query.
const tall_screen = "(orientation: portrait)"

pub view Play() {
  var is_upright = Window.matches_media(tall_screen)

  task follow_screen {
    loop {
      await Window.wait_for(["resize"])
      @is_upright = Window.matches_media(tall_screen)
    }
  }

  <div class="play">
    <div class="yard">
      <SwitchArea>
        <Yard
          run={game.current}
          selected={game.selected}
          marks={chalk.marks}
          is_upright={@is_upright}
        />
      </SwitchArea>
      <div class="scoreboard-spot"><Scoreboard/></div>
    </div>
    <p class="advice" role="status">
      // The train's advice stays up while the first car approaches, which is when it's needed.
      if game.is_rolling and not game.current.is_untouched() {
        {wording.progress(game.current)}
      } else if game.has_started and not game.is_rolling {
        {wording.paused(game.current)}
      } else if game.current.is_practice() {
        {wording.practice(game.current)}
      } else {
        {dispatcher.service.advice}
      }
    </p>
    <Tiles/>
    <div class="aids"><RedoButton/><HintButton/></div>
    <BigButton/>
    <RunButtons/>
  </div>
}
