#!/usr/bin/env -S python3 -B
"""A busy page hears of a press some time after it was made, which a page test's never does."""
import time
import unittest

from chromium import PageTest


def sleep_until(moment):
    time.sleep(max(0, moment - time.time()))


class Timing(PageTest):
    def wake(self):
        """Returns when the switch will go off."""
        self.open()
        now = time.time()
        self.press_space(timestamp=now)
        return now + 1.2

    def wait_shown(self, number):
        cell = f".played[aria-label^='Round {number}:']"
        self.wait_for(cell)
        return self.read(cell, "ariaLabel")[0].split()[-1]

    def test_a_short_wait_is_short_even_if_the_page_hears_of_it_late(self):
        pressed_at = self.wake() + 0.9
        sleep_until(pressed_at + 0.3)
        self.press_space(timestamp=pressed_at)
        self.assertEqual(self.wait_shown(1), "short")


unittest.main()
