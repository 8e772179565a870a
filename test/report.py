#!/usr/bin/env -S python3 -B
"""A page test skips animations, so its report is never still appearing."""
import time
import unittest

from chromium import PageTest, sleep_until


class Report(PageTest):
    def click(self, point, timestamp):
        sleep_until(timestamp)
        self.use_mouse(point, [(timestamp, "left"), (timestamp, "left")])

    def test_one_click_too_many_does_not_close_the_report(self):
        self.set_screen(1280, 720, is_phone=False)
        self.open("localStorage.muted = true")
        resting, now = {"x": 700, "y": 270}, time.time()
        self.click(resting, now)
        off_at = now + 1.2
        for number in range(1, 41):
            self.click(resting, off_at + 0.5)
            self.wait_for(f".played[aria-label^='Round {number}:']")
            off_at += 0.5 + int(self.read(".outcome")[0].split("+")[1]) / 100
        self.click(resting, off_at + 1)
        sleep_until(off_at + 3)
        self.assertEqual(self.read(".summary strong, .best"), ["40 of 40", "A new best: 447 points!"])
        self.click(self.middle_of(".notes .primary"), time.time())
        self.wait_for(".instructions")


unittest.main()
