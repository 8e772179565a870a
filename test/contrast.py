#!/usr/bin/env -S python3 -B
"""A high-contrast theme takes away backgrounds and shadows, and a page test can't turn one on."""
import unittest

from chromium import PageTest


class Contrast(PageTest):
    def set_theme(self, scheme):
        features = {
            "forced-colors": "active",
            "prefers-color-scheme": scheme,
            "prefers-reduced-motion": "reduce",
        }
        named = [{"name": name, "value": value} for name, value in features.items()]
        self.call("Emulation.setEmulatedMedia", features=named)

    def can_be_seen(self, element):
        """Whether hiding it changes any pixel where it is."""
        box = self.evaluate(f"{element}.getBoundingClientRect().toJSON()")
        pictures = []
        for visibility in ["hidden", ""]:
            self.evaluate(f"{element}.style.visibility = {visibility!r}")
            pictures.append(self.call("Page.captureScreenshot", clip={**box, "scale": 1}))
        return pictures[0] != pictures[1]

    def test_the_tape_shows_a_round(self):
        self.set_theme("light")
        self.open()
        self.play([1.1])
        self.assertTrue(self.can_be_seen("document.querySelector('.played .mark')"))

    def test_everything_that_is_drawn_by_styles_alone_can_be_seen(self):
        symbols = ".game span:empty"
        for scheme in ["light", "dark"]:
            self.set_theme(scheme)
            self.open()
            self.play([1.1] * 3)
            names = self.read(symbols, "className")
            self.assertGreater(len(names), 6)
            unseen = [
                name for i, name in enumerate(names)
                if not self.can_be_seen(f"document.querySelectorAll({symbols!r})[{i}]")
            ]
            self.assertEqual(unseen, [])


unittest.main()
