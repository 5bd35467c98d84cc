#!/usr/bin/env python3
"""Moves the built site's date on while no time passes for its timers, as when a computer sleeps."""
import sys
import unittest

sys.dont_write_bytecode = True
from chromium import open_tab
from player import activate, settle

NAME = "document.querySelector('.scoreboard h2').textContent"

# The date starts at noon, so that no real midnight falls in a test.
MOVABLE_DATE = """{
  const now = Date.now
  window.ahead = new Date(2027, 0, 8, 12) - now()
  Date.now = () => now() + ahead
}"""


class NewDay(unittest.TestCase):
    def sleep_on_todays_train(self, tab):
        activate(tab, "Trains")
        activate(tab, "Today's Train")
        self.assertEqual(tab.evaluate(NAME), "Today's Train")
        tab.evaluate("ahead += 24 * 3600 * 1000")

    def test_the_name_follows_a_date_that_jumps(self):
        with open_tab() as tab:
            tab.call("Page.addScriptToEvaluateOnNewDocument", source=MOVABLE_DATE)
            tab.visit("/")
            for event in ["focus", "visibilitychange", "pageshow"]:
                self.sleep_on_todays_train(tab)
                tab.evaluate(f"document.dispatchEvent(new Event('{event}', {{ bubbles: true }}))")
                settle(tab)
                self.assertEqual(tab.evaluate(NAME), "A Special", event)

            # With no event at all, this gives up after a minute.
            self.sleep_on_todays_train(tab)
            tab.wait_until(f"{NAME} == 'A Special'")


unittest.main()
