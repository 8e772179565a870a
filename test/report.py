#!/usr/bin/env -S python3 -B
"""A page test skips animations, so its report is never still appearing."""
import itertools
import time
import unittest

from chromium import ALL_LONG, PageTest, sleep_until

# Notes when the report's animation starts and ends, in seconds since 1970.
TIME_ARRIVAL = """new MutationObserver((_, observer) => {
    const notes = document.querySelector('.notes')
    if (!notes) return
    observer.disconnect()
    notes.getAnimations()[0]?.ready.then(({ startTime, effect }) => {
        const times = [startTime, startTime + effect.getComputedTiming().endTime]
        window.arrival = times.map(time => (performance.timeOrigin + time) / 1000)
    })
}).observe(document, { childList: true, subtree: true })"""

# All that the report's buttons can change.
SHOWN = "document.body.innerText + [...document.querySelectorAll('th')].map(th => th.ariaSort)"


class Report(PageTest):
    def test_one_click_too_many_does_not_close_the_report(self):
        self.set_screen(1280, 720, is_phone=False)
        self.open("localStorage.muted = true")
        resting = {"x": 700, "y": 270}
        off_at = self.wake("left")
        for number in range(1, 41):
            sleep_until(off_at + 0.5)
            self.press("left", resting, off_at + 0.5)
            self.wait_for_round(number)
            off_at += 0.5 + self.on_ms() / 1000
        sleep_until(off_at + 1)
        self.press("left", resting, off_at + 1)
        sleep_until(off_at + 3)
        self.assertEqual(self.read(".summary strong, .best"), ["40 of 40", "A new best: 447 points!"])
        self.press("left", self.middle_of(".notes .primary"), time.time())
        self.wait_for(".instructions")

    def open_notes(self):
        self.open(TIME_ARRIVAL)
        self.open_listed(1)

        # The box would cover the buttons as it slid aside.
        self.evaluate("document.querySelector('.game').getAnimations()[0]?.finish()")

    def assert_ignored(self, shown):
        self.settle()
        self.assertEqual(self.evaluate(SHOWN), shown)

        # Otherwise the next Space would press the button.
        self.assertEqual(self.read(".notes :focus"), [])

    def test_no_button_takes_a_press_that_began_before_the_report_had_fully_appeared(self):
        self.set_screen(1280, 1400, is_phone=False)
        self.open_remembering(ALL_LONG)
        self.open_notes()
        count = len(self.read(".notes button"))
        self.assertEqual(count, 5)
        for index, way in itertools.product(range(count), ["left", "finger"]):
            with self.subTest(index=index, way=way):
                self.open_notes()
                self.evaluate(f"document.querySelectorAll('.notes button')[{index}].id = 'tried'")
                before = self.evaluate(SHOWN)
                self.wait_until("!!window.arrival")
                start, end = self.evaluate("arrival")

                # It's invisible for the first. The second is let go afterward, and a busy page
                # doesn't hear of the third until then.
                early = [(start, start), (start + 0.7, end + 0.1), (end - 0.05, end - 0.05)]
                for down_at, up_at in early:
                    point = self.middle_of("#tried")
                    self.put_down(way, point, down_at)
                    sleep_until(up_at)
                    self.lift(way, point, up_at)
                    self.assert_ignored(before)

                sleep_until(end + 0.6)
                self.press(way, point, time.time())
                self.wait_until(f"{SHOWN} != {before!r}")

    def test_keys_work_while_the_report_appears_and_clicks_do_if_it_appears_at_once(self):
        self.open_remembering(ALL_LONG)
        self.open_notes()
        self.evaluate("document.querySelector('.notes .primary').focus()")
        self.press_space()
        self.wait_for(".instructions")

        still = [{"name": "prefers-reduced-motion", "value": "reduce"}]
        self.call("Emulation.setEmulatedMedia", features=still)
        self.open_notes()
        self.settle()
        self.press("left", self.middle_of(".notes .primary"), time.time())
        self.wait_for(".instructions")


unittest.main()
