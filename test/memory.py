#!/usr/bin/env -S python3 -B
"""A page test's clock stands still while the page works, and its pages aren't cached for Back."""
import unittest

from chromium import PageTest

# This has few habits, so the predictors have to try the most.
MEMORIZED = "--..-.--...--.--...-.---.--..-....----.-"


class Memory(PageTest):
    def busy_ms(self):
        metrics = self.call("Performance.getMetrics")["metrics"]
        return next(1000 * one["value"] for one in metrics if one["name"] == "TaskDuration")

    def play_at_once(self, morse):
        """Returns the milliseconds of processor time that the page took to answer each press."""
        self.open("localStorage.muted = true")
        self.call("Performance.enable", timeDomain="threadTicks")
        busy = []
        self.play_ahead(morse, lambda: busy.append(self.busy_ms()))
        self.call("Performance.disable")
        return [after - before for before, after in zip(busy, busy[1:])]

    def test_presses_are_answered_at_once_with_a_full_memory(self):
        for start in range(3):
            self.play_at_once(MEMORIZED[start:] + MEMORIZED[:start])
        self.open()
        self.assertEqual(self.read(".recollection p"), ["It remembers your last 3 games."])

        # The last rounds take the most work. A tenth of a second is where lag starts to show.
        lags = self.play_at_once(MEMORIZED[::-1])
        self.assertLess(max(lags[-10:]), 100, lags)

    def test_a_game_opens_at_once_with_a_full_memory(self):
        for start in range(6):
            self.play_at_once(MEMORIZED[start:] + MEMORIZED[:start])
        self.open("localStorage.muted = false")
        points = self.read(".recollection b")[2]
        self.call("Performance.enable", timeDomain="threadTicks")
        before = self.busy_ms()
        self.open_listed(3)
        lag = self.busy_ms() - before
        self.assertEqual(self.read(".points dd")[0] + " points", points)

        # This includes starting the sound, and laying out the whole report.
        self.assertLess(lag, 400)

    def test_a_page_brought_back_by_the_back_button_knows_what_was_forgotten(self):
        self.play_at_once(MEMORIZED)
        self.open("window.isFirst = true")
        self.call("Page.navigate", url=self.address + "?again")
        self.wait_until("!window.isFirst && !!document.querySelector('.recollection > button')")
        self.evaluate("document.querySelector('.recollection > button').click()")
        self.evaluate("history.back()")
        self.wait_until("location.search == '' && !!document.querySelector('#switch')")
        self.wake()
        self.assertEqual(self.read(".remark"), ["Oh. It’s you."])


unittest.main()
