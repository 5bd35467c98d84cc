#!/usr/bin/env python3
"""Measures the type in the built site's braids, in windows from 360 px wide up."""
import itertools
import sys
import unittest

sys.dont_write_bytecode = True
from chromium import open_tab
from player import activate, braid_words, play_to_verdict, resize, smallest_braid_type

# The widths in the second row are on each side of a change in the page's layout.
WINDOWS = [
    (360, 640), (568, 320), (667, 375), (900, 500), (1024, 768), (1280, 900),
    (544, 700), (545, 700), (896, 700), (897, 700),
]


def overlap(one, other):
    # A line's box has a little space above and below its letters.
    across = min(one["right"], other["right"]) - max(one["left"], other["left"])
    down = min(one["bottom"], other["bottom"]) - max(one["top"], other["top"])
    return across > 0 and down > 1


def open_on_phone(tab, cars):
    tab.visit("/?train=" + "-".join(map(str, cars)))
    resize(tab, 360, 640)


def play_to_braid(tab, length):
    open_on_phone(tab, [length, *range(1, length)])
    play_to_verdict(tab)


class SmallPrint(unittest.TestCase):
    def read_braid(self, tab, frame):
        """Checks that every word is large enough, whole and in the clear, and returns them."""
        words = braid_words(tab)
        edges = tab.evaluate(f"document.querySelector('{frame}').getBoundingClientRect().toJSON()")
        for word in words:
            self.assertGreaterEqual(word["size"], 11, word)
            self.assertTrue(edges["left"] < word["box"]["left"] < word["box"]["right"] < edges["right"], word)
        for one, other in itertools.combinations(words, 2):
            self.assertFalse(overlap(one["box"], other["box"]), (one, other))
        for selector in ["html", frame]:
            spill = f"(it => it.scrollWidth - it.clientWidth)(document.querySelector('{selector}'))"
            self.assertEqual(tab.evaluate(spill), 0)
        return {word["text"] for word in words}

    def read_in_each_window(self, tab, frame):
        for (width, height), is_phone in itertools.product(WINDOWS, [True, False]):
            resize(tab, width, height, is_phone)
            said = self.read_braid(tab, frame)
        return said

    def test_a_braid_of_any_length_can_be_read(self):
        with open_tab() as tab:
            for length in [2, 3, 5, 8, 12]:
                play_to_braid(tab, length)
                said = self.read_in_each_window(tab, ".sampler")

            # The longest train shows the longest words.
            self.assertLessEqual({"Lap 10", "lost 1 lap", "lost 2 laps", "left", "right", "12"}, said)

    def test_the_longest_braid_has_no_small_type_at_any_width(self):
        with open_tab() as tab:
            play_to_braid(tab, 12)
            for width in range(360, 1200, 7):
                resize(tab, width, 700, is_phone=False)
                self.assertGreaterEqual(smallest_braid_type(tab), 11, width)
                self.assertLessEqual(tab.evaluate("document.documentElement.scrollWidth"), width)

    def test_the_example_in_the_help_can_be_read(self):
        with open_tab() as tab:
            open_on_phone(tab, [2, 1])
            activate(tab, "How to play")
            tab.wait_until("document.querySelector('details')")
            tab.evaluate("document.querySelector('details').open = true")
            tab.wait_until("document.getAnimations().length == 0")
            self.assertIn("Lap 2", self.read_in_each_window(tab, ".panel"))


unittest.main()
