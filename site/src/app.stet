import ./run { Run }
import ./train { Train }
import ./yard { Yard }

const first_train = Train.of([3, 1, 4, 2]) else panic("that isn't a train")

view Page() {
  <main>
    <h1>"The Zipper Yard"</h1>
    <Yard run={Run(first_train)} selected={:right} is_upright={false}/>
  </main>
}
