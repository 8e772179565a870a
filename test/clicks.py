#!/usr/bin/env -S python3 -B
"""A page test has only one mouse button, and can't enlarge the text."""
import itertools
import time
import unittest

from chromium import PageTest


class Clicks(PageTest):
    def open_awake(self):
        """Returns when the first wait will begin. What follows is dated ahead, and needn't wait."""
        self.open("localStorage.muted = true")
        return self.wake("left")

    def test_a_click_is_one_press_if_another_button_is_down_when_it_is_let_go(self):
        for other in ["middle", "right"]:
            with self.subTest(other):
                start = self.open_awake()
                steps = [(0.5, "left"), (0.7, other), (0.9, "left"), (1.0, other)]
                self.use_mouse(self.middle_of("#switch"), [(start + t, one) for t, one in steps])
                self.wait_until("document.querySelector('.points dd').textContent >= 30")
                self.assertEqual(self.read(".scoreboard dd"), ["1 / 40", "30", "1"])
                self.assertEqual(self.waits(), ["short"])

    def test_each_order_of_the_buttons_is_one_press_made_as_the_left_goes_down(self):
        orders = [
            order
            for other in ["middle", "right"]
            for order in sorted(set(itertools.permutations(["left", other] * 2)))
        ]
        for order, (left_at, wait) in itertools.product(orders, [(0.95, "short"), (1.05, "long")]):
            with self.subTest(order=order, wait=wait):
                start, first = self.open_awake(), order.index("left")

                # The steps before it come in a short wait. Each one after it outlasts the light.
                times = [0.1, 0.2][:first] + [left_at + 3 * i for i in range(4 - first)]
                self.use_mouse(self.middle_of("#switch"), zip([start + t for t in times], order))
                self.settle()
                self.assertEqual(self.waits(), [wait])

    def test_a_screen_readers_click_counts_straight_after_two_buttons(self):
        for detail in [0, 1]:
            with self.subTest(detail):
                start = self.open_awake()
                steps = [(0.5, "left"), (0.55, "middle"), (0.6, "left"), (0.85, "middle")]
                self.use_mouse(self.middle_of("#switch"), [(start + t, one) for t, one in steps])
                self.evaluate(f"""{{
                    const click = new MouseEvent('click', {{ bubbles: true, detail: {detail} }})
                    const value = {1000 * (start + 0.9)} - performance.timeOrigin
                    Object.defineProperty(click, 'timeStamp', {{ value }})
                    document.querySelector('#switch').dispatchEvent(click)
                }}""")
                self.settle()
                self.assertEqual(self.waits(), ["short", "short"])

    def test_a_click_is_one_press_if_a_finger_taps_something_else_meanwhile(self):
        start = self.open_awake()
        switch, title = self.middle_of("#switch"), self.middle_of("h1")
        self.put_down("left", switch, start + 0.5)
        self.put_down("finger", title, start + 1)
        self.lift("finger", title, start + 1.1)
        self.lift("left", switch, start + 3)
        self.settle()
        self.assertEqual(self.waits(), ["short"])

    def test_a_tap_that_wakes_the_box_presses_nothing_that_slides_under_the_finger(self):
        # With large text the page is shorter once the instructions have gone, so it slips down.
        self.set_screen(340, 880, text=24)
        for label in ["Start over", "Mute"]:
            with self.subTest(label):
                self.open("localStorage.muted = true; localStorage['best-points'] = 685")
                self.evaluate("scrollTo(0, 1000)")
                self.settle()
                point = {"x": 295 if label == "Mute" else 225, "y": 80}
                self.put_down("finger", point, time.time())
                self.wait_for(".tape")
                self.settle()
                under = f"document.elementFromPoint({point['x']}, {point['y']}).closest('button')"
                self.assertEqual(self.evaluate(f"{under}.ariaLabel"), label)
                self.lift("finger", point, time.time())
                self.settle()
                self.assertEqual(self.read(".remark"), ["Oh. It’s you."])
                self.assertEqual(self.evaluate("localStorage.muted"), "true")


unittest.main()
