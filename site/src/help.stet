// How to play, and how to make par.
import ./braid { Braid }
import ./lap { max_laps }
import ./panel { Panel }
import ./par { best_plan }
import ./train { Train }

const example = Train.of([4, 1, 6, 3, 5, 2]) else panic("the example isn't a train")

// The children are the list of shortcuts.
pub view Help(children: view(), on.close) {
  <Panel title="How to play" on.close={on.close()}>
    <div class="help">
      <p>
        "Sort the train, with car 1 at the front, in as few laps as you can. Par is the fewest possible."
      </p>
      <ul>
        <li>
          <b>"Hold"</b>
          " the button, the yard or Space to send cars to the train's left. "
          <b>"Release"</b>
          " to send them right."
        </li>
        <li>
          "A car takes its branch as its white front wheels reach the line between the arrows."
        </li>
        <li>
          "The left string leaves first and the right follows. Then they come round again, faster, for up to {max_laps} laps."
        </li>
        <li>"Click or tap a numbered tile to chalk that car as a reminder."</li>
        <li>
          "Pause freely before a lap's first car takes its branch, or after its last has. In between, the train is "
          <b>"crossing"</b>
          ". If you pause then, open a dialog or leave the window, the run goes on, but isn't saved and earns no stars."
        </li>
        <li>"The hint chalks a best lap for you, but that run earns no stars."</li>
        <li>
          "A "
          <b>"slip"</b>
          " is a car whose branch cost you a lap, however well you played after it. Differing from the hint isn't always one. The braid marks each slip with a cross, and \"A par run\" keeps your choices up to the first."
        </li>
        <li>
          <b>"Redo lap"</b>
          " goes back to the latest lap in which a car has taken its branch, and one more each time. After a run, you can go back to any lap. The earlier laps are kept, and still count."
        </li>
        <li>
          "From lap 2 or later that's "
          <b>"practice"</b>
          ", which isn't saved and earns no stars, so pause as you like. Going back to lap 1 is starting over."
        </li>
      </ul>
      <details>
        <summary>"The trick to making par"</summary>
        <p>
          "Find car 1, then 2, then 3, moving back along the train. Whenever the next number is nearer the front, a new "
          <b>"chain"</b>
          " starts. Send the first chain left, the second right, the third left, and so on. They join in pairs, so each lap halves their number."
        </p>
        <p>
          "This train has four chains: "
          <b>"1 2"</b> ", "
          <b>"3"</b> ", "
          <b>"4 5"</b>
          " and "
          <b>"6"</b> "."
        </p>
        <Braid start={example} laps={best_plan(example)}/>
      </details>
      children()
    </div>
  </Panel>
}
