// The screen on which a train is sorted.
import ./controls { RunButtons, SwitchButton }
import ./chalk
import ./dispatcher
import ./game
import ./manifest { HintButton, Manifest }
import ./patch { Patch }
import ./wording
import ./yard { Yard }

pub view Play() {
  <div class="play">
    <div class="stage">
      <div
        class="ground"
        on.pointerdown={controls.press(event)}
        on.pointermove={}
        on.pointerup={controls.lift(event)}
        on.pointercancel={controls.lift(event)}
        on.contextmenu.prevent={}
      >
        <Yard run={game.current} selected={game.selected} marks={chalk.marks} is_upright={false}/>
      </div>
      <div class="infield"><Patch/></div>
    </div>
    <p class="coach" role="status">
      if not game.has_started {
        {dispatcher.service.advice}
      } else if game.is_rolling {
        {wording.progress(game.current)}
      } else {
        "Paused. Take your time to plan."
      }
    </p>
    <Manifest/>
    <HintButton/>
    <SwitchButton/>
    <RunButtons/>
  </div>
}
