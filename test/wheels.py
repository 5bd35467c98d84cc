#!/usr/bin/env python3
"""Reads the color of the built site's wheels, since the help tells players to watch the white ones."""
import sys
import unittest

sys.dont_write_bytecode = True
from chromium import open_tab
from player import GREAT_SNARL


class Wheels(unittest.TestCase):
    def test_only_the_front_wheels_are_white(self):
        with open_tab() as tab:
            tab.visit(GREAT_SNARL)
            white = tab.evaluate(
                """[...document.querySelectorAll('.wheels')]
                  .filter(wheels => getComputedStyle(wheels).fill == 'rgb(255, 255, 255)')
                  .map(wheels => wheels.matches('.front'))"""
            )
            self.assertEqual(white, [True] * 12)


unittest.main()
