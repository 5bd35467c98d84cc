#!/usr/bin/env python3
"""Takes the focus from the built site's window without hiding it, which a page test can't do."""
import sys
import unittest

sys.dont_write_bytecode = True
from chromium import open_tab
from player import GREAT_SNARL, switch_says, wait_until_started, work


def lose_focus(tab):
    tab.evaluate("document.body.append(document.createElement('iframe')); frames[0].focus()")


class Focus(unittest.TestCase):
    def test_losing_the_focus_pauses_and_lets_go(self):
        with open_tab() as tab:
            tab.visit(GREAT_SNARL)
            work(tab, " ", True)
            wait_until_started(tab)
            self.assertEqual(switch_says(tab), "Sending left")
            lose_focus(tab)
            self.assertEqual(switch_says(tab), "Press to go on")
            self.assertEqual(tab.evaluate("document.querySelector('#switch').ariaPressed"), "false")

    def test_losing_the_focus_while_the_train_is_crossing_costs_the_stars(self):
        with open_tab() as tab:
            tab.visit(GREAT_SNARL)
            work(tab, " ", True)
            tab.wait_until("document.querySelector('.tag')")
            lose_focus(tab)
            self.assertEqual(switch_says(tab), "Press to go on")
            self.assertIn("earns no stars", tab.evaluate("document.querySelector('.advice').textContent"))


unittest.main()
