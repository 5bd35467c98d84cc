#!/usr/bin/env python3
"""Tests of the built site's timing, with frames and events that fall wherever a test puts them.

In a page test every event falls on a frame, and is delivered at once. Times here are milliseconds
from the first press, which falls on a frame.
"""
import random
import sys
import unittest

sys.dont_write_bytecode = True
from chromium import open_shared_tab
from player import press, work

# The last car is left out, since the row of tiles stops showing the sides once it has passed.
CARS_DUE = [3280, 4100, 4920]

# Every game is dated in the same stretch of the page's past, so that none has to wait for the clock.
FIRST_PRESS = 500.5
LONGEST_GAME = 5100

FRAMES_BY_HAND = """
  const waiting = new Map()
  let lastId = 0
  window.requestAnimationFrame = callback => (waiting.set(++lastId, callback), lastId)
  window.cancelAnimationFrame = id => waiting.delete(id)
  window.runFrames = async times => {
    for (const time of times) {
      const callbacks = [...waiting.values()]
      waiting.clear()
      for (const callback of callbacks) callback(time)
      await scheduler.postTask(() => {})
    }
  }
  addEventListener('keyup', event => { window.firstStamp ??= event.timeStamp }, true)
"""


class Game:
    """The train 3 1 4 2, on a page that has a frame only when it's given one."""

    def __init__(self, tab):
        self.tab = tab
        tab.call("Page.addScriptToEvaluateOnNewDocument", source=FRAMES_BY_HAND)
        tab.visit("/?train=3-1-4-2")
        self.switch = tab.middle_of("#switch")
        tab.wait_until(f"performance.now() > {FIRST_PRESS + LONGEST_GAME}")

        # Chromium takes an event's time by the wall clock, so see what the page makes of one.
        sent = tab.evaluate("performance.timeOrigin") + FIRST_PRESS
        work(tab, "Shift", False, timestamp=sent / 1000)
        self.first_press = sent + FIRST_PRESS - tab.evaluate("firstStamp")

    def start_over(self, focus=None, frame=1000 / 60):
        press(self.tab, "r", timestamp=self.first_press / 1000)
        self.next_frame, self.frame = 0, frame
        self.tab.evaluate("document.activeElement.blur()")
        if focus:
            self.tab.evaluate(f"document.querySelector('{focus}').focus()")

    def work(self, hand, time, is_down):
        """Delivers a press or a release now, which was made at `time`."""
        work(self.tab, hand, is_down, self.switch, timestamp=(self.first_press + time) / 1000)

    def run_until(self, time):
        times = []
        while self.next_frame <= time:
            times.append(FIRST_PRESS + self.next_frame)
            self.next_frame += self.frame
        self.tab.evaluate(f"runFrames({times})")

    def stall_until(self, time):
        self.next_frame = time

    def sides(self):
        """The branches that the page shows the cars to have taken, from the front."""
        return self.tab.evaluate("[...document.querySelectorAll('.tag')].map(tag => tag.textContent)")


class Timing(unittest.TestCase):
    @classmethod
    def setUpClass(cls):
        cls.game = Game(open_shared_tab(cls))

    def test_a_press_or_a_release_on_a_busy_page_counts_from_when_it_was_made(self):
        game = self.game
        for focus in [None, "#switch"]:
            for is_down, side in [(True, "left"), (False, "right")]:
                with self.subTest(focus=focus, is_down=is_down):
                    game.start_over(focus)
                    game.work(" ", 0, True)
                    if is_down:
                        game.work(" ", 1, False)
                    game.run_until(3160)
                    game.stall_until(3360)
                    game.work(" ", 3220, is_down)
                    game.run_until(3400)
                    sides = game.sides()
                    game.work(" ", 3400, False)
                    self.assertEqual(sides, [side])

    def expect_first_car_on_time(self):
        self.game.run_until(CARS_DUE[0] - 1)
        self.assertEqual(self.game.sides(), [])
        self.game.run_until(CARS_DUE[0] + self.game.frame)
        self.assertEqual(self.game.sides(), ["right"])

    def test_the_train_keeps_to_the_clock_when_frames_fall_between_milliseconds(self):
        for rate in [30, 60, 75, 144]:
            with self.subTest(rate=rate):
                self.game.start_over(frame=1000 / rate)
                self.game.work(" ", 0, True)
                self.game.work(" ", 0, False)
                self.expect_first_car_on_time()

    def test_late_presses_and_releases_dont_hurry_the_train(self):
        game = self.game
        for focus in [None, "#switch"]:
            with self.subTest(focus=focus):
                game.start_over(focus)
                game.work(" ", 0, True)
                game.work(" ", 0, False)
                for index in range(20):
                    made = 200 + 125 * index
                    game.run_until(made + 100)
                    game.work(" ", made, index % 2 == 0)
                self.expect_first_car_on_time()

    def test_each_car_goes_the_way_that_was_selected_unless_a_frame_showed_it_first(self):
        places = [None, "#switch", ".hint", "header button", ".tiles button"]
        hands = [(hand, focus) for hand in [" ", "mouse", "finger"] for focus in places]
        for seed, (hand, focus) in enumerate((hands + [("Enter", "#switch")]) * 3):
            with self.subTest(seed=seed, hand=hand, focus=focus):
                self.game.start_over(focus)
                self.assertEqual(*self.play_with_stalls(hand, random.Random(seed)))

    def play_with_stalls(self, hand, draw):
        """Works the switch while the page is busy, as each car is due.

        Returns the sides that the page shows, and those that it should.
        """
        game, is_held, expected = self.game, True, []
        game.work(hand, 0, is_held)
        for due in CARS_DUE:
            before, after = draw.randint(5, 110), draw.randint(5, 110)
            game.run_until(due - before)
            game.stall_until(due + after)
            is_shown_first = draw.random() < 0.2
            if is_shown_first:
                game.run_until(due + after)

            is_left = is_held
            offsets = [offset for offset in range(-before, after) if abs(offset) >= 2]
            for offset in sorted(draw.sample(offsets, draw.randint(1, 4))):
                is_held = not is_held
                game.work(hand, due + offset, is_held)
                if offset < 0 and not is_shown_first:
                    is_left = is_held
            expected.append("left" if is_left else "right")

        game.run_until(5100)
        sides = game.sides()
        if is_held:
            game.work(hand, 5100, False)
        return sides, expected


unittest.main()
