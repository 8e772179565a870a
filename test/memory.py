#!/usr/bin/env -S python3 -B
"""A page test's clock stands still while the page works, and its pages aren't cached for Back."""
import statistics
import unittest

from chromium import PageTest

# Plays a whole game at once, by dating each press ahead. It gives the milliseconds that the page
# took to answer each, which includes drawing its mark on the tape.
PLAY = """(async morse => {
    const switchOn = async timeStamp => {
        const press = new KeyboardEvent('keydown', { key: ' ', bubbles: true, cancelable: true })
        Object.defineProperty(press, 'timeStamp', { value: timeStamp })
        document.querySelector('#switch').dispatchEvent(press)
        await new Promise(resolve => setTimeout(resolve))
    }

    let offAt = Math.round(performance.now()) + 1200
    await switchOn(offAt - 1200)
    const lags = []
    for (const mark of morse) {
        const [pressedAt, began] = [offAt + (mark == '.' ? 500 : 1500), performance.now()]
        await switchOn(pressedAt)
        if (document.querySelectorAll('.played').length != lags.length + 1) throw Error('no mark')
        lags.push(performance.now() - began)
        offAt = pressedAt + 10 * document.querySelector('.outcome').textContent.split('+')[1]
    }

    return lags
})"""

# This has few habits, so the predictors have to try the most.
MEMORIZED = "--..-.--...--.--...-.---.--..-....----.-"


class Memory(PageTest):
    def play_at_once(self, morse):
        self.open("localStorage.muted = true")
        return self.evaluate(f"{PLAY}({morse!r})")

    def test_presses_are_answered_at_once_with_a_full_memory(self):
        for start in range(3):
            self.play_at_once(MEMORIZED[start:] + MEMORIZED[:start])
        self.open()
        self.assertEqual(self.read(".recollection p"), ["It remembers your last 3 games."])

        # The last rounds take the most work. A tenth of a second is where lag starts to show.
        lags = self.play_at_once(MEMORIZED[::-1])
        self.assertLess(statistics.median(lags[-9:]), 100, lags)

    def test_a_page_brought_back_by_the_back_button_knows_what_was_forgotten(self):
        self.play_at_once(MEMORIZED)
        self.open("window.isFirst = true")
        self.call("Page.navigate", url=self.address + "?again")
        self.wait_until("!window.isFirst && !!document.querySelector('.recollection button')")
        self.evaluate("document.querySelector('.recollection button').click()")
        self.evaluate("history.back()")
        self.wait_until("location.search == '' && !!document.querySelector('#switch')")
        self.press_space()
        self.wait_for(".tape")
        self.assertEqual(self.read(".remark"), ["Oh. It’s you."])


unittest.main()
