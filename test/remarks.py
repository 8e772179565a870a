#!/usr/bin/env -S python3 -B
"""A page test can't change the size of the browser's text."""
import unittest

from chromium import ALL_LONG, PageTest

# What's wrong with the remark that's showing, when the page is at its top.
FAULTS = """(() => {
    scrollTo(0, 0)
    const remark = document.querySelector('.remark'), bubble = remark.getBoundingClientRect()
    const { left, top, width, height } = getComputedStyle(remark, '::after')
    const tail = new DOMRect(
        bubble.x + parseFloat(left), bubble.y + parseFloat(top), parseFloat(width), parseFloat(height))
    const words = new Range()
    words.selectNodeContents(remark)

    const overlap = (a, b) =>
        a.left < b.right && b.left < a.right && a.top < b.bottom && b.top < a.bottom
    const within = (a, b) =>
        a.left >= b.left && a.right <= b.right && a.top >= b.top && a.bottom <= b.bottom
    const is_hidden = part => [...document.querySelectorAll(part)]
        .some(one => [bubble, tail].some(cover => overlap(cover, one.getBoundingClientRect())))

    const parts = ['.bulb .glass', '.lever', '.finger .bone', '.scoreboard', 'header']
    const faults = parts.filter(is_hidden).map(part => `hides ${part}`)
    if (!within(words.getBoundingClientRect(), bubble)) faults.push('spills out')
    if (!within(bubble, new DOMRect(0, 0, innerWidth, innerHeight))) faults.push('is off the screen')
    return faults
})()"""

STALLED = "Take your time. It’s a long one either way."

# It's caught and gets away, in streaks and by turns, which brings out nearly every remark.
VARIED = "-----------..-.-..--.---.....-.--.-..--"

UPRIGHT = [(340, 640), (375, 553), (430, 932), (768, 1024)]
SIDEWAYS = [(568, 320), (667, 375), (932, 430), (1280, 720), (1920, 1080)]
SCREENS = [(*size, text) for text in [16, 20, 24] for size in UPRIGHT + SIDEWAYS]


class Remarks(PageTest):
    def wait_for_remark(self, words):
        self.wait_until(f"document.querySelector('.remark').textContent == {words!r}")

    def box(self):
        return self.read("#switch", "getBoundingClientRect().toJSON()")

    def test_the_first_four_remarks_hide_nothing_while_the_finger_lurks(self):
        self.open_remembering(ALL_LONG)
        for screen in [(360, 740, 24), (568, 320, 16)]:
            with self.subTest(screen):
                self.set_screen(*screen)
                self.open()
                self.wait_for_remark("Please don’t touch the switch.")
                self.assertEqual(self.evaluate(FAULTS), [])
                self.press_space()
                places = []
                for words in ["Oh. You again.", "Go on, then. Short wait, or long?", STALLED]:
                    self.wait_for_remark(words)
                    self.assertEqual(self.evaluate(FAULTS), [], words)
                    places.append(self.box())
                self.assertEqual(places, [places[0]] * 3)

    def test_the_page_stays_where_it_was_scrolled_to_as_remarks_grow_and_shrink(self):
        self.set_screen(360, 500, text=24)
        for scrolled in [205, 235, 265]:
            self.open("localStorage.muted = true")
            self.evaluate(f"scrollTo(0, {scrolled})")
            self.settle()
            self.press_space()
            self.wait_for_remark("Go on, then. Short wait, or long?")
            self.settle()
            self.assertEqual(self.evaluate("scrollY"), scrolled)
            self.press_space()
            self.wait_for(".played")
            self.settle()
            self.assertEqual(self.evaluate("scrollY"), scrolled)

    def look_on_every_screen(self, places):
        """The box has to be in view, and where `places` says that it was on that screen."""
        [words] = self.read(".remark")
        for screen in SCREENS:
            self.set_screen(*screen)
            self.assertEqual(self.evaluate(FAULTS), [], (words, screen))
            [box] = self.box()
            self.assertLessEqual(box["bottom"], screen[1], (words, screen))
            self.assertEqual(box, places.setdefault(screen, box), (words, screen))

    def test_no_remark_hides_anything_or_moves_the_box_on_any_screen(self):
        seen = set()

        def look_if_new(places):
            [words] = self.read(".remark")
            if words not in seen:
                seen.add(words)
                self.look_on_every_screen(places)

        for games in [[], [ALL_LONG]]:
            self.open_remembering(*games)
            self.look_on_every_screen({})
            places = {}
            self.press_space()
            self.wait_for_remark(STALLED)
            self.look_on_every_screen(places)
            self.open()
            self.play_ahead(VARIED, lambda: look_if_new(places))
        self.assertGreater(len(seen), 15, seen)


unittest.main()
