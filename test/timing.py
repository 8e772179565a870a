#!/usr/bin/env -S python3 -B
"""A busy page hears of a press some time after it was made, which a page test's never does."""
import random
import time
import unittest

from chromium import PageTest, sleep_until


class Timing(PageTest):
    def wake(self):
        """Returns when the switch will go off."""
        self.open()
        now = time.time()
        self.press_space(timestamp=now)
        return now + 1.2

    def click(self, timestamp):
        button = {"button": "left", "clickCount": 1, **self.on_the_switch()}
        for kind in ["mousePressed", "mouseReleased"]:
            self.call("Input.dispatchMouseEvent", type=kind, timestamp=timestamp, **button)

    def tap(self, timestamp):
        for kind, points in [("touchStart", [self.on_the_switch()]), ("touchEnd", [])]:
            touch = {"type": kind, "touchPoints": points}
            self.call("Input.dispatchTouchEvent", timestamp=timestamp, **touch)

    def on_the_switch(self):
        [box] = self.read("#switch", "getBoundingClientRect().toJSON()")
        return {"x": box["x"] + 100, "y": box["y"] + 100}

    def wait_shown(self, number):
        cell = f".played[aria-label^='Round {number}:']"
        self.wait_for(cell)
        return self.read(cell, "ariaLabel")[0].split()[-1]

    def test_a_short_wait_is_short_even_if_the_page_hears_of_it_late(self):
        pressed_at = self.wake() + 0.9
        sleep_until(pressed_at + 0.3)
        self.press_space(timestamp=pressed_at)
        self.assertEqual(self.wait_shown(1), "short")

    def test_every_press_is_judged_by_when_it_was_made(self):
        dice = random.Random(1)
        ways = [self.press_space, self.click, self.tap]
        rounds = [(press, wait) for press in ways for wait in [0.95, 1.05]]
        dice.shuffle(rounds)
        off_at = self.wake()
        for number, (press, wait) in enumerate(rounds, 1):
            # The first of these is made while the switch is still on, so it plays no round.
            for pressed_at in [off_at - 0.05, off_at + wait]:
                sleep_until(pressed_at + dice.uniform(0.1, 0.5))
                press(timestamp=pressed_at)
            self.assertEqual(self.wait_shown(number), "short" if wait < 1 else "long")
            self.assertEqual(len(self.read(".played")), number)
            off_at += wait + int(self.read(".outcome")[0].split("+")[1]) / 100


unittest.main()
