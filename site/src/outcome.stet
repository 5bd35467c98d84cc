// The screen that follows a run, with its verdict and its braid.
import icons { Icon }
import widgets/tabs
import ./braid { Braid }
import ./button { Button }
import ./dispatcher
import ./game
import ./link
import ./logbook { stars_for }
import ./slips { par_run }
import ./stars { Stars }
import ./weave
import ./wording

table Version | label: Str {
  yours       | "Your run"
  best        | "A par run"
}

pub view Outcome() {
  var shown = Version.yours
  live start = game.current.start
  live made_par = game.current.laps_over_par() == 0 and game.current.is_unaided()

  <div class="outcome">
    <section class="verdict">
      <p class="service">{dispatcher.service.name}</p>
      // The focus goes here, since a button could be pressed by a Space meant for the switch.
      <h2 tabindex="-1" autofocus>{wording.verdict(game.current)}</h2>
      if wording.why_no_stars(game.current) is some(reason) {
        <p class="aided">{reason}</p>
      } else {
        <div class="award"><Stars count={stars_for(game.current.laps_over_par())}/></div>
      }
      <p class="summary">{wording.summary(game.current)}</p>
      <div class="choices">
        <Button class.primary={@made_par} brings_new_run on.press={dispatcher.choose_next()}>
          <Icon name={icons.arrow_right}/>"Next train"
        </Button>
        <Button class.primary={not @made_par} brings_new_run on.press={game.start_over()}>
          <Icon name={icons.rotate_ccw}/>"Try again"
        </Button>
        <Button on.press={link.copy_to_clipboard()}><Icon name={icons.link}/>"Copy a link"</Button>
      </div>
    </section>
    <section class="sampler">
      <tabs.Tabs
        id="braids"
        aria-label="Braids"
        items={Version.all}
        selected={@shown}
        on.select={@shown = value}
      >
        view label(tab) { {tab.label} }
      </tabs.Tabs>
      <tabs.Panel id="braids">
        match @shown {
          :yours => {
            <Braid start={@start} laps={game.current.laps}/>
            <Slips/>
            <PracticeButtons/>
          }
          :best => <Braid start={@start} laps={par_run(@start, game.current.laps)}/>
        }
      </tabs.Panel>
    </section>
  </div>
}

view Slips() {
  live lines = wording.slips(weave.rows(game.current.start, game.current.laps))

  <section class="slips" aria-label="Slips">
    if @lines.is_empty() {
      <p>"No slips."</p>
    } else {
      <ol>
        for line in @lines { <li>{line}</li> }
      </ol>
    }
  </section>
}

view PracticeButtons() {
  <div class="practice-buttons">
    for number in 2..=game.current.lap.number {
      <Button brings_new_run on.press={game.go_back(number)}>"Practice from lap {number}"</Button>
    }
  </div>
}
