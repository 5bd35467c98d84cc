#!/usr/bin/env python3
"""Gives the built site every kind of notice, including those for a browser that refuses things."""
import sys
import unittest

sys.dont_write_bytecode = True
from chromium import open_tab
from player import (
    activate, choose_eight_cars_and_par_four, play_to_verdict, press, resize, settle, switch_says,
    wait_until_started,
)

# Those in #notices are the ones that Stet gives by itself.
NOTICES = """[...document.querySelectorAll('.toast span, #notices span')]
  .filter(words => words.checkVisibility({ visibilityProperty: true }))
  .map(words => words.textContent)"""

# Whatever would take a press that's meant for the switch, at any point of a fine grid.
IN_THE_WAY = """['.yard-drawing', '#switch'].flatMap(selector => {
  const box = document.querySelector(selector).getBoundingClientRect(), found = new Set()
  const corner = selector == '#switch' ? box.height / 2 : 2
  for (let x = box.left + corner; x < box.right - corner; x += 12) {
    for (let y = box.top + 2; y < box.bottom - 2; y += 12) {
      const top = document.elementFromPoint(x, y)
      if (!top.closest(selector)) found.add(top.outerHTML)
    }
  }
  return [...found]
})"""


def lower_the_par(tab):
    choose_eight_cars_and_par_four(tab)
    activate(tab, "Shuffle")
    return ["Here's a train with par 3 instead."]


def follow_a_broken_link(tab):
    tab.evaluate("history.pushState(null, '', '?train=1-1'); dispatchEvent(new PopStateEvent('popstate'))")
    return ["That link has no train to sort, so here's another."]


def fail_to_save(tab):
    tab.evaluate("Storage.prototype.setItem = () => { throw new DOMException('', 'QuotaExceededError') }")
    activate(tab, "Sound")
    return ["Your changes couldn't be saved on this device."]


def copy_twice(tab, answer):
    tab.evaluate(f"navigator.clipboard.writeText = () => {answer}; document.execCommand = () => false")
    play_to_verdict(tab)
    for name in ["Copy a link", "Copy a link", "Next train"]:
        activate(tab, name)


def copy_a_link(tab):
    copy_twice(tab, "Promise.resolve()")
    return ["The link to this train is copied."] * 2


def fail_to_copy(tab):
    copy_twice(tab, "Promise.reject(new DOMException('', 'NotAllowedError'))")
    return [f"This browser wouldn't copy it. The link is {tab.origin}/?train=3-1-4-2"] * 2


def pile_up(tab):
    return fail_to_copy(tab) + lower_the_par(tab) + fail_to_save(tab)


STARTS = {
    "Space": lambda tab: press(tab, " "),
    "a click": lambda tab: press(tab, "mouse", tab.middle_of(".slider")),
    "a tap": lambda tab: press(tab, "finger", tab.middle_of(".slider")),
}

RESUMES = {**STARTS, "P": lambda tab: press(tab, "p"), "Resume": lambda tab: activate(tab, "Resume")}


def open_on_phone(tab):
    tab.visit("/")
    tab.evaluate("localStorage.clear()")
    tab.visit("/")
    resize(tab, 390, 800)


def start(tab):
    press(tab, " ")
    wait_until_started(tab)


class Notices(unittest.TestCase):
    def expect_notices(self, tab, expected):
        settle(tab)
        self.assertCountEqual(tab.evaluate(NOTICES), expected)

    def expect_a_clear_run(self, tab):
        self.assertEqual(switch_says(tab), "Sending right")
        self.assertEqual(tab.evaluate(IN_THE_WAY), [])
        self.expect_notices(tab, [])

    def expect_put_away(self, tab, give_notice, set_rolling):
        self.expect_notices(tab, give_notice(tab))
        set_rolling(tab)
        self.expect_a_clear_run(tab)
        press(tab, "p")
        self.expect_notices(tab, [])

    def test_starting_puts_away_every_notice(self):
        with open_tab() as tab:
            for give_notice in [lower_the_par, follow_a_broken_link, fail_to_save, copy_a_link, fail_to_copy, pile_up]:
                for means, set_rolling in STARTS.items():
                    with self.subTest(give_notice.__name__, means=means):
                        open_on_phone(tab)
                        self.expect_put_away(tab, give_notice, set_rolling)

    def test_resuming_does_too(self):
        with open_tab() as tab:
            for give_notice in [follow_a_broken_link, fail_to_save]:
                for means, set_rolling in RESUMES.items():
                    with self.subTest(give_notice.__name__, means=means):
                        open_on_phone(tab)
                        start(tab)
                        press(tab, "p")
                        self.expect_put_away(tab, give_notice, set_rolling)

    def test_a_notice_that_comes_while_the_train_rolls_waits_for_it_to_stop(self):
        with open_tab() as tab:
            for give_notice in [follow_a_broken_link, fail_to_save]:
                with self.subTest(give_notice.__name__):
                    open_on_phone(tab)
                    start(tab)
                    expected = give_notice(tab)
                    self.expect_a_clear_run(tab)
                    press(tab, "p")
                    self.expect_notices(tab, expected)


unittest.main()
