// The scoreboard, which is drawn as the leather patch on the jeans.
import ./dispatcher
import ./game
import ./lap { beat }
import ./par { par }
import ./saved

pub view Scoreboard() {
  live number = game.current.lap.number
  live start = game.current.start

  <section class="scoreboard" aria-label="Score">
    <h2>{dispatcher.service.name}</h2>
    if game.current.is_practice() { <p class="practice">"Practice"</p> }
    <dl>
      <div><dt>"Lap"</dt><dd>{@number}</dd></div>
      <div><dt>"Par"</dt><dd>{par(@start)}</dd></div>
      <div><dt>"Speed"</dt><dd>"{(F64(beat(1)) / F64(beat(@number))).to_fixed(1)}×"</dd></div>
      if saved.scores.best(@start) is some(best) { <div><dt>"Best"</dt><dd>{best}</dd></div> }
    </dl>
  </section>
}
