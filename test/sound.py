#!/usr/bin/env -S python3 -B
"""A page test can't make the browser's sound fail."""
import unittest

from chromium import PageTest


class Sound(PageTest):
    def test_the_game_goes_on_if_there_is_no_audio_device(self):
        self.open("AudioContext = function () { throw new DOMException('', 'NotSupportedError') }")
        self.play([0])
        self.assertEqual("".join(self.read("[role=alert]")), "")


unittest.main()
