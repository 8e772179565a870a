#!/usr/bin/env -S python3 -B
"""A page test has only one mouse button."""
import time
import unittest

from chromium import PageTest

BUTTONS = {"left": 1, "right": 2, "middle": 4}


class Clicks(PageTest):
    def middle_of(self, selector):
        [box] = self.read(selector, "getBoundingClientRect().toJSON()")
        return {"x": box["x"] + box["width"] / 2, "y": box["y"] + box["height"] / 2}

    def use_mouse(self, point, steps):
        """Each step is a time and a button, which goes down if it's up, and up if it's down."""
        held = 0
        for timestamp, button in steps:
            held ^= BUTTONS[button]
            kind = "mousePressed" if held & BUTTONS[button] else "mouseReleased"
            state = {"button": button, "buttons": held, "clickCount": 1, **point}
            self.call("Input.dispatchMouseEvent", type=kind, timestamp=timestamp, **state)

    def wake(self):
        """Returns when the first wait will begin. What follows is dated ahead, and needn't wait."""
        self.open("localStorage.muted = true")
        now = time.time()
        self.use_mouse(self.middle_of("#switch"), [(now, "left"), (now, "left")])
        self.wait_for(".tape")
        return now + 1.2

    def waits(self):
        return [label.split()[-1] for label in self.read(".played", "ariaLabel")]

    def test_a_click_is_one_press_if_another_button_is_down_when_it_is_let_go(self):
        for other in ["middle", "right"]:
            with self.subTest(other):
                start = self.wake()
                steps = [(0.5, "left"), (0.7, other), (0.9, "left"), (1.0, other)]
                self.use_mouse(self.middle_of("#switch"), [(start + t, one) for t, one in steps])
                self.wait_until("document.querySelector('.points dd').textContent >= 30")
                self.assertEqual(self.read(".scoreboard dd"), ["1 / 40", "30", "1"])
                self.assertEqual(self.waits(), ["short"])


unittest.main()
