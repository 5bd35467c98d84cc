#!/usr/bin/env python3
"""Double clicks and double taps on the built site's five buttons that bring a new run.

Each event is given its time, so a slow machine doesn't stretch the gap between two.
"""
import itertools
import sys
import time
import unittest

sys.dont_write_bytecode = True
from chromium import open_shared_tab
from player import (
    activate, button, choose_eight_cars_and_par_four, play_to_verdict, press, reduce_motion, resize, settle,
    switch_says, work,
)

BUTTONS = ["Next train", "Try again", "Practice from lap 2", "Shuffle", "2. The Milk Run"]
HANDS = ["mouse", "finger"]

# All that a press could change.
STATE = """[
  document.querySelector('main').innerText,
  [...document.querySelectorAll('[aria-pressed]')].map(it => it.ariaPressed),
  document.activeElement.tagName,
  getSelection().toString(),
]"""


class DoublePress(unittest.TestCase):
    @classmethod
    def setUpClass(cls):
        cls.tab = open_shared_tab(cls)
        reduce_motion(cls.tab)

    def offer(self, name):
        tab = self.tab
        tab.visit("/?train=3-1-4-2")
        resize(tab, 390, 800)
        if name in BUTTONS[:3]:
            play_to_verdict(tab)
        else:
            choose_eight_cars_and_par_four(tab)
        tab.wait_until(button(name))

    def press_where_it_is(self, name, hand):
        box = self.tab.evaluate(
            f"{button(name)}.scrollIntoView({{ block: 'nearest' }}); {button(name)}.getBoundingClientRect().toJSON()"
        )
        self.spot = {"x": box["x"] + box["width"] / 2, "y": box["y"] + box["height"] / 2}
        time.sleep(0.5)  # Or the browser would join this to the previous test's last tap.
        self.first_time = time.time()
        press(self.tab, hand, self.spot, timestamp=self.first_time)
        self.tab.wait_until("!document.querySelector('dialog, .outcome')")
        self.assertEqual(switch_says(self.tab), "Press to start")

    def put_under_pointer(self, selector):
        """Some window has any part of the page where the button was, so this moves one there."""
        self.tab.evaluate("document.querySelector('main').style.overflow = 'clip'")
        middle = self.tab.middle_of(selector)
        shift = f"{self.spot['x'] - middle['x']}px {self.spot['y'] - middle['y']}px"
        style = f"{{ position: 'relative', zIndex: 9, translate: '{shift}' }}"
        self.tab.evaluate(f"void Object.assign(document.querySelector('{selector}').style, {style})")

    def wait_until(self, after):
        """Returns the time that's this many milliseconds after the first press, once it has come."""
        due = self.first_time + after / 1000
        time.sleep(max(0, due - time.time()))
        return due

    def press_again(self, hand, after=150, dx=0, dy=0):
        """Returns whether that did anything."""
        settle(self.tab)
        before = self.tab.evaluate(STATE)
        spot = {"x": self.spot["x"] + dx, "y": self.spot["y"] + dy}
        press(self.tab, hand, spot, timestamp=self.wait_until(after))
        settle(self.tab)
        return self.tab.evaluate(STATE) != before

    def test_the_second_half_does_nothing(self):
        for name, hand in itertools.product(BUTTONS, HANDS):
            with self.subTest(name, hand=hand):
                self.offer(name)
                self.press_where_it_is(name, hand)
                self.assertFalse(self.press_again(hand))
                self.assertEqual(self.tab.evaluate("document.querySelectorAll('.toast').length"), name == "Shuffle")

                # Nor does it on anything else that might be there.
                for selector in [".yard", "#switch", ".tile", ".hint", "main > header", ".advice"]:
                    self.put_under_pointer(selector)
                    self.assertFalse(self.press_again(hand, after=300, dx=12), selector)
                    self.tab.evaluate(f"document.querySelector('{selector}').style.translate = ''")

    def test_the_second_half_doesnt_put_a_notice_away(self):
        for hand in HANDS:
            with self.subTest(hand):
                self.offer("Shuffle")
                self.press_where_it_is("Shuffle", hand)
                (ok, spot) = (self.tab.middle_of(".toast button"), self.spot)
                shift = f"{spot['x'] - ok['x']}px {spot['y'] + 12 - ok['y']}px"
                self.tab.evaluate(f"document.querySelector('.toasts').style.translate = '{shift}'")
                self.assertFalse(self.press_again(hand, dy=12))
                self.assertTrue(self.press_again(hand, after=900, dy=12))

    def test_a_press_counts_from_just_over_half_a_second_or_20_px_away(self):
        ignored = [(495, 0, 0), (50, 20, 0), (50, 0, -20), (495, -14, 14)]
        counted = [(505, 0, 0), (50, 21, 0), (50, 0, -21), (50, -15, 15)]
        for hand, gap in itertools.product(HANDS, ignored + counted):
            with self.subTest(hand, gap=gap):
                self.offer("Shuffle")
                self.press_where_it_is("Shuffle", hand)
                self.put_under_pointer(".yard")
                self.press_again(hand, *gap)
                self.assertEqual(switch_says(self.tab), "Sending right" if gap in counted else "Press to start")

    def test_a_key_still_presses_a_button_afterward(self):
        self.offer("Shuffle")
        self.press_where_it_is("Shuffle", "mouse")
        self.press_again("mouse")
        activate(self.tab, "Hint")
        self.assertEqual(self.tab.evaluate("document.querySelector('.hint').ariaPressed"), "true")

    def test_a_dialog_that_a_key_opens_afterward_can_be_clicked(self):
        self.offer("Shuffle")
        self.press_where_it_is("Shuffle", "mouse")
        self.press_again("mouse")
        activate(self.tab, "Trains")
        self.press_where_it_is("2. The Milk Run", "mouse")
        self.assertEqual(self.tab.evaluate("location.search"), "?train=4-1-5-2-6-7-3")

    def test_once_the_train_rolls_a_hold_on_that_spot_works_the_switch(self):
        for hand in HANDS:
            with self.subTest(hand):
                self.offer("Shuffle")
                self.press_where_it_is("Shuffle", "mouse")
                self.put_under_pointer(".yard")
                press(self.tab, " ")
                for is_down, said in [(True, "Sending left"), (False, "Sending right")]:
                    work(self.tab, hand, is_down, self.spot, timestamp=self.wait_until(300))
                    self.assertEqual(switch_says(self.tab), said)


unittest.main()
