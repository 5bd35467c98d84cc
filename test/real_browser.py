#!/usr/bin/env python3
"""Tests of the built site, for what Stet's page tests have no steps to do or to see."""
import random
import sys
import unittest

sys.dont_write_bytecode = True
from chromium import open_tab
from player import GREAT_SNARL, switch_says, wait_until_started, work

MOUSE_BITS = {"left": 1, "right": 2, "middle": 4}
SWITCH_PITCH = 110


def work_mouse(tab, selector, buttons):
    """Presses each button in turn, or releases it if it's down, and yields those that are down."""
    down = set()
    for button in buttons:
        down ^= {button}
        bits = sum(MOUSE_BITS[held] for held in down)
        work(tab, "mouse", button in down, tab.middle_of(selector), button=button, buttons=bits)
        yield down


def hold_for_two_cars(tab, hand):
    """Holds from the start until two cars of 3 1 4 2 have passed, and waits for the lap's tune.

    Returns each tone as its pitch in hertz and the moment that it's due to sound.
    """
    tab.visit("/?train=3-1-4-2")
    tab.evaluate(
        """window.tones = []
        const start = OscillatorNode.prototype.start
        OscillatorNode.prototype.start = function (time) {
          tones.push([Math.round(this.frequency.value), time])
          start.call(this, time)
        }"""
    )
    point = tab.middle_of("#switch")
    work(tab, hand, True, point)
    tab.wait_until("document.querySelector('[aria-label=\"Chalk car 1\"]').disabled")
    work(tab, hand, False, point)
    tab.wait_until("!document.querySelector('.tag')")
    return tab.evaluate("tones")


class RealBrowser(unittest.TestCase):
    def test_losing_the_focus_pauses_and_lets_go(self):
        with open_tab() as tab:
            tab.visit(GREAT_SNARL)
            work(tab, " ", True)
            wait_until_started(tab)
            self.assertEqual(switch_says(tab), "Sending left")

            # A frame takes the focus from the window without hiding it.
            tab.evaluate("document.body.append(document.createElement('iframe')); frames[0].focus()")
            self.assertEqual(switch_says(tab), "Press to go on")
            self.assertEqual(tab.evaluate("document.querySelector('#switch').ariaPressed"), "false")

    def test_losing_the_focus_while_the_train_is_crossing_costs_the_stars(self):
        with open_tab() as tab:
            tab.visit(GREAT_SNARL)
            work(tab, " ", True)
            tab.wait_until("document.querySelector('.tag')")
            tab.evaluate("document.body.append(document.createElement('iframe')); frames[0].focus()")
            self.assertEqual(switch_says(tab), "Press to go on")
            self.assertIn("earns no stars", tab.evaluate("document.querySelector('.advice').textContent"))

    def test_only_the_front_wheels_are_white(self):
        with open_tab() as tab:
            tab.visit(GREAT_SNARL)
            white = tab.evaluate(
                """[...document.querySelectorAll('.wheels')]
                  .filter(wheels => getComputedStyle(wheels).fill == 'rgb(255, 255, 255)')
                  .map(wheels => wheels.matches('.front'))"""
            )
            self.assertEqual(white, [True] * 12)

    def test_the_main_button_lets_go_while_another_is_down(self):
        with open_tab() as tab:
            tab.visit(GREAT_SNARL)
            said = [switch_says(tab) for _ in work_mouse(tab, "#switch", ["left", "right", "left"])]
            self.assertEqual(said, ["Sending left", "Sending left", "Sending right"])

    def test_the_switch_is_left_just_while_the_main_button_is_down(self):
        drawn = random.Random(1).choices(list(MOUSE_BITS), k=40)
        for selector in ["#switch", ".yard"]:
            with open_tab() as tab:
                tab.visit(GREAT_SNARL)
                for down in work_mouse(tab, selector, ["right", "left"] + drawn):
                    is_left = switch_says(tab) == "Sending left"
                    self.assertEqual(is_left, "left" in down, f"{sorted(down)} on {selector}")

    def test_notes_dont_pile_up_behind_a_first_touch(self):
        with open_tab() as tab:
            tones = hold_for_two_cars(tab, "finger")
            self.assertEqual([pitch for pitch, time in tones if time == 0 and pitch != SWITCH_PITCH], [])

    def test_with_any_hand_the_notes_come_one_at_a_time_and_in_order(self):
        for hand in [" ", "mouse", "finger"]:
            with open_tab() as tab:
                tones = hold_for_two_cars(tab, hand)
                pitches, times = zip(*(tone for tone in tones if tone[0] != SWITCH_PITCH))
                self.assertEqual(list(times), sorted(set(times)), hand)
                self.assertEqual(len(tones) - len(pitches), 2, "a click down, and a click up")

                # Each car sounds as it passes, once sound is allowed, and then the train does.
                self.assertEqual(pitches[-4:], (330, 262, 392, 294))
                if hand != "finger":
                    self.assertEqual(pitches[:-4], (330, 262, 392, 294))


unittest.main()
