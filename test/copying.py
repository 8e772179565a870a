#!/usr/bin/env -S python3 -B
"""A page test can't make the browser refuse to copy."""
import unittest

from chromium import ALL_LONG, PageTest

REFUSE = """
    navigator.clipboard.writeText = () => Promise.reject(new DOMException('', 'NotAllowedError'))
    document.execCommand = () => false
"""


class Copying(PageTest):
    def test_the_page_says_so_if_the_browser_refuses_and_the_notes_stay_open(self):
        self.open_remembering(ALL_LONG)
        self.open(REFUSE)
        self.open_listed(1)
        self.evaluate("document.querySelector('.notes .primary + button').focus()")
        self.assertEqual(self.read(":focus"), ["Copy result"])
        self.press_space()
        self.wait_until("document.body.innerText.includes('This browser wouldn’t copy it.')")
        self.assertNotIn("Copied", self.evaluate("document.body.innerText"))
        self.assertEqual(self.read(".summary strong"), ["38 of 40"])
        self.assertEqual(self.read(".scoreboard dd"), ["40 / 40", "685", "38"])


unittest.main()
