import ./run { play }
import ./train { train_of }

test "a score is entered for the train that the run began with, and for no other" {
  var book = Logbook {}
  book.enter(play(train_of([2, 4, 1, 3]), [[4, 1], [1, 2, 3]]))
  expect book.fewest_laps.keys() == ["2-4-1-3"] and book.best(train_of([2, 4, 1, 3])) == 2
}

test "a run that hasn't sorted its train earns no score" {
  var book = Logbook {}
  book.enter(Run(train_of([2, 1])))
  book.enter(Run(train_of([1, 2])))
  book.enter(play(train_of([2, 1]), []))
  expect book.fewest_laps.size == 0
}
