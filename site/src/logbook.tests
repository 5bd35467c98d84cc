import ./run { finish, play }
import ./train { train_of }

test "a score is entered for the train that the run began with, and for no other" {
  var book = Logbook {}
  book.enter(play(train_of([2, 4, 1, 3]), [[4, 1], [1, 2, 3]]))
  expect book.fewest_laps.keys() == ["2-4-1-3"] and book.best(train_of([2, 4, 1, 3])) == 2
}

test "a run that hasn't sorted its train earns no score" {
  var book = Logbook {}
  book.enter(Run(train_of([2, 1])))
  book.enter(Run(train_of([1, 2])))
  book.enter(play(train_of([2, 1]), []))
  expect book.fewest_laps.size == 0
}

test "practice neither sets a score nor betters one" {
  start = train_of([2, 1])
  slow = play(start, [[], [], [1]])
  practice = finish(slow.back_to(2), [[], [1]])
  var book = Logbook {}
  book.enter(practice)
  expect practice.laps_over_par() == 1 and book.best(start) is none
  book.enter(slow)
  book.enter(practice)
  expect book.best(start) == 3
  book.enter(finish(practice.back_to(1), [[1]]))
  expect book.best(start) == 1
}
