#!/usr/bin/env python3
"""Measures the built site with a larger font chosen in the browser."""
import itertools
import sys
import unittest

sys.dont_write_bytecode = True
from chromium import open_tab
from player import activate, play_to_verdict, resize

GREAT_SNARL = "/?train=10-7-12-6-2-5-4-9-3-11-8-1"
PHONES = [(360, 640), (390, 664), (667, 375)]

SMALLEST_IN_BRAID = """Math.min(...[...document.querySelectorAll('.braid text')]
  .map(word => parseFloat(getComputedStyle(word).fontSize) * word.getScreenCTM().a))"""


def set_font(tab, size):
    tab.call("Page.setFontSizes", fontSizes={"standard": size})


def out_of_view(tab, width, height):
    """The parts of the game that can't be wholly seen without scrolling."""
    return tab.evaluate(
        f"""[...document.querySelectorAll('.yard, main button')].filter(part => {{
          const box = part.getBoundingClientRect()
          return box.left < 0 || box.top < 0 || box.right > {width} || box.bottom > {height}
        }}).map(part => part.ariaLabel ?? part.textContent)"""
    )


def scrolls_sideways(tab, width):
    return tab.evaluate(
        f"""document.documentElement.scrollWidth > {width} ||
        [...document.querySelectorAll('html, dialog')].some(it => it.scrollWidth > it.clientWidth)"""
    )


def visit_each_screen(tab):
    """Yields the name of each screen while it shows."""
    tab.call("Emulation.setEmulatedMedia", features=[{"name": "prefers-reduced-motion", "value": "reduce"}])
    tab.visit(GREAT_SNARL)
    yield "yard"
    for name in ["Trains", "How to play"]:
        activate(tab, name)
        tab.evaluate("document.querySelector('details')?.setAttribute('open', '')")
        yield name
        activate(tab, "Close")
    play_to_verdict(tab)
    yield "verdict"


class LargeFonts(unittest.TestCase):
    def test_the_game_fits_a_phone(self):
        with open_tab() as tab:
            for screen in visit_each_screen(tab):
                for font, (width, height) in itertools.product([20, 24], PHONES):
                    with self.subTest(screen, font=font, width=width):
                        set_font(tab, font)
                        resize(tab, width, height)
                        self.assertFalse(scrolls_sideways(tab, width))
                        if screen == "yard":
                            self.assertEqual(out_of_view(tab, width, height), [])
                        if screen == "verdict":
                            self.assertEqual(tab.evaluate("document.querySelectorAll('.lap').length"), 10)
                            self.assertGreaterEqual(tab.evaluate(SMALLEST_IN_BRAID), 11)

    def test_type_grows_where_there_is_room(self):
        with open_tab() as tab:
            tab.visit(GREAT_SNARL)
            for font, width, height, advice in [(20, 1280, 800, "22px"), (24, 1920, 1080, "26.4px")]:
                set_font(tab, font)
                resize(tab, width, height, is_phone=False)
                self.assertEqual(tab.evaluate("getComputedStyle(document.querySelector('.coach')).fontSize"), advice)


unittest.main()
