#!/usr/bin/env python3
"""Tests of the built site, for what Stet's page tests have no steps to do or to see."""
import sys
import unittest

sys.dont_write_bytecode = True
from chromium import open_tab

LONG_TRAIN = "/?train=10-7-12-6-2-5-4-9-3-11-8-1"


def middle_of(tab, selector):
    box = tab.evaluate(f"document.querySelector('{selector}').getBoundingClientRect().toJSON()")
    return {"x": box["x"] + box["width"] / 2, "y": box["y"] + box["height"] / 2}


def switch_says(tab):
    tab.evaluate("new Promise(done => requestAnimationFrame(() => requestAnimationFrame(done)))")
    return tab.evaluate("document.querySelector('#switch strong').textContent")


class RealBrowser(unittest.TestCase):
    def test_losing_the_focus_pauses_and_lets_go(self):
        with open_tab() as tab:
            tab.visit(LONG_TRAIN)
            tab.call("Input.dispatchKeyEvent", type="keyDown", key=" ", code="Space")
            tab.wait_until("document.querySelector('.run-buttons :enabled')")
            self.assertEqual(switch_says(tab), "Sending left")

            # A frame takes the focus from the window without hiding it.
            tab.evaluate("document.body.append(document.createElement('iframe')); frames[0].focus()")
            self.assertEqual(switch_says(tab), "Press to go on")
            self.assertEqual(tab.evaluate("document.querySelector('#switch').ariaPressed"), "false")

    def test_only_the_front_wheels_are_white(self):
        with open_tab() as tab:
            tab.visit(LONG_TRAIN)
            white = tab.evaluate(
                """[...document.querySelectorAll('.wheels')]
                  .filter(wheels => getComputedStyle(wheels).fill == 'rgb(255, 255, 255)')
                  .map(wheels => wheels.matches('.front'))"""
            )
            self.assertEqual(white, [True] * 12)


unittest.main()
