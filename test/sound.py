#!/usr/bin/env -S python3 -B
"""A page test can't make the browser's sound fail."""
import unittest

from chromium import PageTest


class Sound(PageTest):
    def test_the_game_goes_on_if_there_is_no_audio_device(self):
        self.open("AudioContext = function () { throw new DOMException('', 'NotSupportedError') }")
        self.play([0])
        self.assertEqual("".join(self.read("[role=alert]")), "")

    def test_the_game_is_the_same_whatever_state_the_sound_is_in(self):
        def stuck(state, resume):
            return f"""
                Object.defineProperty(AudioContext.prototype, 'state', {{ value: '{state}' }})
                AudioContext.prototype.resume = () => {resume}
            """

        answers = ["new Promise(() => {})", "Promise.reject(new DOMException())"]
        states = ["suspended", "interrupted", "closed"]
        faults = [stuck(state, answer) for state in states for answer in answers]
        for fault in ["", "delete window.AudioContext", *faults]:
            with self.subTest(fault):
                self.open(fault)
                self.play([1.1])
                self.assertEqual(self.read(".scoreboard dd"), ["1 / 40", "100", "0"])
                self.assertEqual("".join(self.read("[role=alert]")), "")


unittest.main()
