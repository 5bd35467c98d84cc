// The board from which a train is picked.
import icons { Icon }
import ./button { Button }
import ./calendar
import ./dispatcher
import ./game
import ./paint
import ./panel { Panel }
import ./par { par }
import ./saved
import ./stars { Stars }
import ./timetable { ShufflePar, ShuffleSize, max_par }
import ./train { Train, max_cars }

var shuffle_size: ShuffleSize = 8
var shuffle_par: ShufflePar? = none

pub view Departures(on.close) {
  <Panel title="Pick a train" on.close={on.close()}>
    <ul>
      for index, service in timetable.services {
        <Departure name="{index + 1}. {service.name}" listed={service.train} on.pick={on.close()}/>
      }
      <Departure
        name="Today's Train"
        listed={timetable.daily(calendar.today)}
        on.pick={on.close()}
      />
      <li class="shuffle">
        <label>
          "{@shuffle_size} cars"
          <input
            type="range"
            min="3"
            max={max_cars}
            aria-label="Cars to shuffle"
            value={edit @shuffle_size}
          />
        </label>
        <label>
          "Par"
          <select value={edit @shuffle_par}>
            <option value="">"Any"</option>
            for choice in 1..=max_par { <option value={choice}>{choice}</option> }
          </select>
        </label>
        <Button
          brings_new_run
          on.press={
            dispatcher.choose_shuffled(@shuffle_size, @shuffle_par)
            on.close()
          }
        >
          <Icon name={icons.shuffle}/>"Shuffle"
        </Button>
      </li>
    </ul>
  </Panel>
}

view Departure(name: Str, listed: Train, on.pick) {
  <li>
    <Button
      class="plain departure"
      aria-current={if listed == game.current.start { "true" }}
      brings_new_run
      on.press={
        dispatcher.choose(listed)
        on.pick()
      }
    >
      <strong>{name}</strong>
      <Stars count={saved.scores.stars(listed)}/>
      <span class="cars" aria-hidden="true">
        for car in listed.cars {
          <i class="painted" style.--hue={paint.hue(car, listed.cars.size)}></i>
        }
      </span>
      <small>"{listed.cars.size} cars, par {par(listed)}"</small>
    </Button>
  </li>
}
