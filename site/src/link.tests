// The train in the address, and the link that shares it.
import test_tabs
import ./helpers { cars_in_yard, open_game, pick, play_to_verdict, score, train_name }

with test_tabs

test "a train that's picked is in the address, and Back returns to the one before" {
  tab = open_game("/")
  pick(tab, "Double Seam")
  expect tab.address() == "/?train=3-5-1-4-2" and cars_in_yard(tab) == "3-5-1-4-2"
  expect train_name(tab) == "Double Seam" and score(tab)[1] == "2"
  tab.back()
  expect train_name(tab) == "First Stitch" and cars_in_yard(tab) == "3-1-4-2"
}

test "picking a train twice takes just one Back to undo, and Forward brings it again" {
  tab = open_game("/")
  for _ in 0..2 { pick(tab, "Double Seam") }

  tab.back()
  expect train_name(tab) == "First Stitch"
  tab.forward()
  expect train_name(tab) == "Double Seam" and cars_in_yard(tab) == "3-5-1-4-2"
  expect tab.is_visible("Press to start")
}

test "a broken link says so, and gives a train that can be played" {
  tab = open_game("/?train=1-1-2")
  expect tab.is_visible("That link has no train to sort, so here's another.")
  expect cars_in_yard(tab) == "3-1-4-2"
}

test "after a run, the train can be shared and the next one sent for" {
  set_time_limit(120s)
  tab = open_game("/")
  play_to_verdict(tab, [[1, 2]])
  tab.click("Copy a link")
  expect (tab.copied() else "").ends_with("/?train=3-1-4-2")
  tab.click("Next train")
  expect train_name(tab) == "The Milk Run" and tab.is_visible("Press to start")
}
