// The row of numbered tiles on which a lap is planned, and the Hint button that chalks them.
import icons { Icon }
import ./button { Button }
import ./chalk
import ./game
import ./paint

pub view Tiles() {
  live order = game.current.order

  <section class="tiles" aria-label="The train, from the front">
    <ol>
      for place, car in @order.cars key car {
        is_marked = chalk.marks.has(car)
        taken = game.current.side_at(place)
        <li>
          <Button
            class="plain tile painted"
            style.--hue={paint.hue(car, @order.cars.size)}
            aria-label="Chalk car {car}"
            aria-pressed={is_marked}
            disabled={taken is not none or game.current.is_coming_home()}
            is_on={is_marked}
            on.press={chalk.set(car, value)}
          >
            {car}
          </Button>
          if place == 0 { <span class="front">"front"</span> }
          if taken is some(side) {
            <span class="tag {side.name}">{side.name}</span>
          } else if is_marked {
            <span class="tag hold">"hold"</span>
          }
        </li>
      }
    </ol>
    <Preview/>
  </section>
}

view Preview() {
  <p class="preview">
    if not chalk.marks.is_empty() {
      planned = game.current.forecast(chalk.marks)
      "Follow the chalk to get " <b>{planned.cars.map(car => "{car}").join(" ")}</b>
    } else if not game.current.is_coming_home() {
      "To plan, tap the tiles of the cars that you mean to send left."
    }
  </p>
}

pub view HintButton() {
  // There's no tooltip while the train rolls, since it could cover the switch or the cars.
  <Button
    class="hint"
    data-tip={if not game.is_rolling { "Chalks a best lap for you, but the run earns no stars" }}
    data-tip-side="top"
    aria-pressed={game.shows_hint}
    disabled={game.current.is_coming_home()}
    is_on={game.shows_hint}
    on.press={game.show_hint(value)}
  >
    <Icon name={icons.lightbulb}/><span class="label">"Hint"</span>
  </Button>
}
