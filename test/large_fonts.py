#!/usr/bin/env python3
"""Measures the built site with a larger font chosen in the browser."""
import itertools
import sys
import unittest

sys.dont_write_bytecode = True
from chromium import open_tab
from player import GREAT_SNARL, activate, play_to_verdict, reduce_motion, resize, settle, smallest_braid_type

PHONES = [(360, 640), (390, 664), (667, 375)]

# The smallest, some common ones, and those on each side of a change in the layout or in the type.
WINDOWS = PHONES + [
    (320, 540), (540, 320), (412, 915), (540, 639), (540, 960), (545, 700), (700, 700), (820, 1180),
    (844, 390), (701, 700), (896, 800), (897, 577), (897, 800), (1120, 800), (1280, 576), (1280, 800),
    (1366, 768), (1920, 700), (1920, 960),
]

TYPE_SIZES = """[...document.querySelectorAll('main *')]
  .filter(it => [...it.childNodes].some(node => node.nodeType == Node.TEXT_NODE && node.data.trim()))
  .filter(it => !it.closest('svg'))
  .map(it => [it.textContent, parseFloat(getComputedStyle(it).fontSize)])"""


def set_font(tab, size):
    tab.call("Page.setFontSizes", fontSizes={"standard": size})


def out_of_view(tab, width, height):
    """The parts of the game that can't be wholly seen without scrolling."""
    return tab.evaluate(
        f"""[...document.querySelectorAll('.yard-drawing, main button')].filter(part => {{
          const box = part.getBoundingClientRect()
          return box.left < 0 || box.top < 0 || box.right > {width} || box.bottom > {height}
        }}).map(part => part.ariaLabel ?? part.textContent)"""
    )


def scrolls_sideways(tab, width):
    return tab.evaluate(
        f"""document.documentElement.scrollWidth > {width} ||
        [...document.querySelectorAll('html, dialog')].some(it => it.scrollWidth > it.clientWidth)"""
    )


def visit_each_screen(tab):
    """Yields the name of each screen while it shows."""
    reduce_motion(tab)
    tab.visit(GREAT_SNARL)
    yield "yard"
    for name in ["Trains", "How to play"]:
        activate(tab, name)
        tab.evaluate("document.querySelector('details')?.setAttribute('open', '')")
        yield name
        activate(tab, "Close")
    play_to_verdict(tab)
    yield "verdict"


class LargeFonts(unittest.TestCase):
    def expect_fit(self, tab, screen, width, height):
        self.assertFalse(scrolls_sideways(tab, width))
        if screen == "yard":
            self.assertEqual(out_of_view(tab, width, height), [])
        if screen == "verdict":
            self.assertEqual(tab.evaluate("document.querySelectorAll('.lap').length"), 10)
        if screen in ["verdict", "How to play"] and width >= 360:
            self.assertGreaterEqual(smallest_braid_type(tab), 11)

    def test_the_game_fits_a_phone(self):
        with open_tab() as tab:
            for screen in visit_each_screen(tab):
                for font, (width, height) in itertools.product([20, 24], PHONES):
                    with self.subTest(screen, font=font, width=width):
                        set_font(tab, font)
                        resize(tab, width, height)
                        self.expect_fit(tab, screen, width, height)

    def test_every_screen_fits_every_window_and_no_type_shrinks(self):
        with open_tab() as tab:
            for screen in visit_each_screen(tab):
                for index, (width, height) in enumerate(WINDOWS):
                    set_font(tab, 16)
                    resize(tab, width, height, is_phone=False)
                    usual = tab.evaluate(TYPE_SIZES)
                    for font in [17 + index % 7, 24]:
                        with self.subTest(screen, font=font, width=width, height=height):
                            set_font(tab, font)
                            settle(tab)
                            self.expect_fit(tab, screen, width, height)
                            for (text, size), (_, least) in zip(tab.evaluate(TYPE_SIZES), usual, strict=True):
                                self.assertGreaterEqual(size, least - 0.01, text)

    def test_type_grows_where_there_is_room(self):
        with open_tab() as tab:
            tab.visit(GREAT_SNARL)
            for font, width, height, advice in [(20, 1280, 800, "22px"), (24, 1920, 1080, "26.4px")]:
                set_font(tab, font)
                resize(tab, width, height, is_phone=False)
                self.assertEqual(tab.evaluate("getComputedStyle(document.querySelector('.advice')).fontSize"), advice)


unittest.main()
