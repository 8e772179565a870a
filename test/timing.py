#!/usr/bin/env -S python3 -B
"""A busy page hears of a press some time after it was made, which a page test's never does."""
import random
import unittest

from chromium import PageTest, sleep_until


class Timing(PageTest):
    def test_a_short_wait_is_short_even_if_the_page_hears_of_it_late(self):
        self.open()
        pressed_at = self.wake() + 0.9
        sleep_until(pressed_at + 0.3)
        self.press_switch("space", pressed_at)
        self.wait_for_round(1)
        self.assertEqual(self.waits(), ["short"])

    def test_every_press_is_judged_by_when_it_was_made(self):
        dice = random.Random(1)
        rounds = [(way, wait) for way in ["space", "left", "finger"] for wait in [0.95, 1.05]]
        dice.shuffle(rounds)
        self.open()
        off_at = self.wake()
        for number, (way, wait) in enumerate(rounds, 1):
            # The first of these is made while the switch is still on, so it plays no round.
            for pressed_at in [off_at - 0.05, off_at + wait]:
                sleep_until(pressed_at + dice.uniform(0.1, 0.5))
                self.press_switch(way, pressed_at)
            self.wait_for_round(number)
            self.assertEqual(self.waits()[number - 1:], ["short" if wait < 1 else "long"])
            off_at += wait + self.on_ms() / 1000


unittest.main()
