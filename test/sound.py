#!/usr/bin/env python3
"""Reads the pitch and the order of the notes that the built site plays."""
import sys
import unittest

sys.dont_write_bytecode = True
from chromium import open_tab
from player import work

SWITCH_PITCH = 110


def hold_for_two_cars(tab, hand):
    """Holds from the start until two cars of 3 1 4 2 have passed, and waits for the lap's tune.

    Returns each tone as its pitch in hertz and the moment that it's due to sound.
    """
    tab.visit("/?train=3-1-4-2")
    tab.evaluate(
        """window.tones = []
        const start = OscillatorNode.prototype.start
        OscillatorNode.prototype.start = function (time) {
          tones.push([Math.round(this.frequency.value), time])
          start.call(this, time)
        }"""
    )
    point = tab.middle_of("#switch")
    work(tab, hand, True, point)
    tab.wait_until("document.querySelector('[aria-label=\"Chalk car 1\"]').disabled")
    work(tab, hand, False, point)
    tab.wait_until("!document.querySelector('.tag')")
    return tab.evaluate("tones")


class Sound(unittest.TestCase):
    def test_notes_dont_pile_up_behind_a_first_touch(self):
        with open_tab() as tab:
            tones = hold_for_two_cars(tab, "finger")
            self.assertEqual([pitch for pitch, time in tones if time == 0 and pitch != SWITCH_PITCH], [])

    def test_with_any_hand_the_notes_come_one_at_a_time_and_in_order(self):
        for hand in [" ", "mouse", "finger"]:
            with open_tab() as tab:
                tones = hold_for_two_cars(tab, hand)
                pitches, times = zip(*(tone for tone in tones if tone[0] != SWITCH_PITCH))
                self.assertEqual(list(times), sorted(set(times)), hand)
                self.assertEqual(len(tones) - len(pitches), 2, "a click down, and a click up")

                # Each car sounds as it passes, once sound is allowed, and then the train does.
                self.assertEqual(pitches[-4:], (330, 262, 392, 294))
                if hand != "finger":
                    self.assertEqual(pitches[:-4], (330, 262, 392, 294))


unittest.main()
