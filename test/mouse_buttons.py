#!/usr/bin/env python3
"""Holds several of the mouse's buttons at once on the built site, which a page test can't do."""
import random
import sys
import unittest

sys.dont_write_bytecode = True
from chromium import open_tab
from player import GREAT_SNARL, switch_says, work

MOUSE_BITS = {"left": 1, "right": 2, "middle": 4}


def work_mouse(tab, selector, buttons):
    """Presses each button in turn, or releases it if it's down, and yields those that are down."""
    down = set()
    for button in buttons:
        down ^= {button}
        bits = sum(MOUSE_BITS[held] for held in down)
        work(tab, "mouse", button in down, tab.middle_of(selector), button=button, buttons=bits)
        yield down


class MouseButtons(unittest.TestCase):
    def test_the_main_button_lets_go_while_another_is_down(self):
        with open_tab() as tab:
            tab.visit(GREAT_SNARL)
            said = [switch_says(tab) for _ in work_mouse(tab, "#switch", ["left", "right", "left"])]
            self.assertEqual(said, ["Sending left", "Sending left", "Sending right"])

    def test_the_switch_is_left_just_while_the_main_button_is_down(self):
        drawn = random.Random(1).choices(list(MOUSE_BITS), k=40)
        for selector in ["#switch", ".yard"]:
            with open_tab() as tab:
                tab.visit(GREAT_SNARL)
                for down in work_mouse(tab, selector, ["right", "left"] + drawn):
                    is_left = switch_says(tab) == "Sending left"
                    self.assertEqual(is_left, "left" in down, f"{sorted(down)} on {selector}")

    def test_it_lets_go_after_sliding_off_too_and_the_big_button_keeps_the_focus(self):
        for selector in ["#switch", ".yard"]:
            with open_tab() as tab:
                tab.visit(GREAT_SNARL)
                away = tab.middle_of("h1")
                work(tab, "mouse", True, tab.middle_of(selector))
                tab.call("Input.dispatchMouseEvent", type="mouseMoved", button="left", **away)
                work(tab, "mouse", True, away, button="right", buttons=MOUSE_BITS["left"] + MOUSE_BITS["right"])
                self.assertEqual(switch_says(tab), "Sending left", selector)
                work(tab, "mouse", False, away, buttons=MOUSE_BITS["right"])
                self.assertEqual(switch_says(tab), "Sending right", selector)
                self.assertEqual(tab.evaluate("document.activeElement.id == 'switch'"), selector == "#switch")


unittest.main()
