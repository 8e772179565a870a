"""Serves the built site, and drives it in Chromium through the DevTools protocol."""
import functools
import http.server
import json
import os
import shutil
import subprocess
import tempfile
import threading
import time
import unittest

BUTTONS = {"left": 1, "right": 2, "middle": 4}

# A press can be dated ahead, so that a game needn't take its minute.
PRESS = """(timeStamp => {
    const press = new KeyboardEvent('keydown', { key: ' ', bubbles: true, cancelable: true })
    Object.defineProperty(press, 'timeStamp', { value: timeStamp })
    document.querySelector('#switch').dispatchEvent(press)
})"""


def sleep_until(moment):
    time.sleep(max(0, moment - time.time()))


class QuietHandler(http.server.SimpleHTTPRequestHandler):
    def log_message(self, *_):
        pass


def find_chromium():
    names = [os.getenv("CHROME"), os.getenv("CHROME_PATH"), "chromium", "google-chrome"]
    for name in filter(None, names):
        if shutil.which(name):
            return name
    raise FileNotFoundError("Put Chromium on PATH, or set CHROME_PATH.")


class PageTest(unittest.TestCase):
    def setUp(self):
        handler = functools.partial(QuietHandler, directory=os.environ["SITE"])
        server = self.enterContext(http.server.ThreadingHTTPServer(("127.0.0.1", 0), handler))
        threading.Thread(target=server.serve_forever, daemon=True).start()
        self.addCleanup(server.shutdown)
        self.address = f"http://127.0.0.1:{server.server_port}/"

        profile = self.enterContext(tempfile.TemporaryDirectory(ignore_cleanup_errors=True))
        flags = ["--headless", "--remote-debugging-pipe", "--disable-background-networking"]
        flags += ["--window-size=1280,1000", f"--user-data-dir={profile}"]
        if os.geteuid() == 0:
            flags.append("--no-sandbox")  # Chromium has none for root.

        # Chromium reads commands from descriptor 3, answers on 4, and exits when they're closed.
        self.browser = self.enterContext(subprocess.Popen(
            ["sh", "-c", 'exec "$@" 3<&0 4>&1 >/dev/null 2>&1', "sh", find_chromium(), *flags],
            stdin=subprocess.PIPE,
            stdout=subprocess.PIPE,
        ))
        self.session, self.unread = {}, b""
        target = self.call("Target.createTarget", url="about:blank")
        self.session = self.call("Target.attachToTarget", flatten=True, **target)
        self.call("Page.enable")
        self.call("Emulation.setFocusEmulationEnabled", enabled=True)

    def call(self, method, **params):
        command = {"id": 1, "method": method, "params": params, **self.session}
        self.browser.stdin.write(json.dumps(command).encode() + b"\0")
        self.browser.stdin.flush()
        while True:
            while b"\0" not in self.unread:
                self.unread += self.browser.stdout.read1() or self.fail("Chromium has exited.")
            text, self.unread = self.unread.split(b"\0", 1)
            message = json.loads(text)
            if "id" in message:
                self.assertNotIn("error", message)
                return message["result"]

    def evaluate(self, script):
        reply = self.call("Runtime.evaluate", expression=script, returnByValue=True)
        self.assertNotIn("exceptionDetails", reply)
        return reply["result"].get("value")

    def read(self, selector, name="textContent"):
        return self.evaluate(f"[...document.querySelectorAll({selector!r})].map(e => e.{name})")

    def wait_until(self, condition):
        deadline = time.monotonic() + 30
        while not self.evaluate(condition):
            self.assertLess(time.monotonic(), deadline, f"This never came true: {condition}")
            time.sleep(0.02)

    def wait_for(self, selector):
        self.wait_until(f"!!document.querySelector({selector!r})")

    def open(self, first_script=""):
        added = self.call("Page.addScriptToEvaluateOnNewDocument", source=first_script)
        self.call("Page.navigate", url=self.address)
        self.wait_for("#switch:focus .mood-asleep")
        self.call("Page.removeScriptToEvaluateOnNewDocument", **added)

    def set_screen(self, width, height, text=16, is_phone=True):
        size = {"width": width, "height": height, "deviceScaleFactor": 1}
        self.call("Emulation.setDeviceMetricsOverride", mobile=is_phone, **size)
        self.call("Emulation.setTouchEmulationEnabled", enabled=is_phone)
        self.call("Page.setFontSizes", fontSizes={"standard": text})

    def press_space(self, **params):
        for kind in ["keyDown", "keyUp"]:
            self.call("Input.dispatchKeyEvent", type=kind, key=" ", code="Space", **params)

    def middle_of(self, selector):
        [box] = self.read(selector, "getBoundingClientRect().toJSON()")
        return {"x": box["x"] + box["width"] / 2, "y": box["y"] + box["height"] / 2}

    def use_mouse(self, point, steps):
        """Each step is a time and a button, which goes down if it's up, and up if it's down."""
        held = 0
        for timestamp, button in steps:
            held ^= BUTTONS[button]
            kind = "mousePressed" if held & BUTTONS[button] else "mouseReleased"
            state = {"button": button, "buttons": held, "clickCount": 1, **point}
            self.call("Input.dispatchMouseEvent", type=kind, timestamp=timestamp, **state)

    def touch(self, timestamp, *points):
        """Puts a finger on the point, or lifts it if there's none."""
        touch = {"type": "touchStart" if points else "touchEnd", "touchPoints": points}
        self.call("Input.dispatchTouchEvent", timestamp=timestamp, **touch)

    def settle(self):
        """Waits until the page has heard all that was sent, and has drawn it."""
        frames = "new Promise(done => requestAnimationFrame(() => requestAnimationFrame(done)))"
        self.call("Runtime.evaluate", expression=frames, awaitPromise=True)

    def play(self, waits):
        """Wakes the box, and plays a round after each of these waits, in seconds."""
        self.press_space()
        self.wait_for(".tape")
        for number, wait in enumerate(waits, 1):
            self.wait_for(".bulb:not(.lit)")
            time.sleep(wait)
            self.press_space()
            self.wait_for(f".played[aria-label^='Round {number}:']")
        self.wait_for(".bulb:not(.lit)")

    def play_ahead(self, morse):
        """Wakes the box and plays these waits without waiting. It yields after each press."""
        woken_at = self.evaluate("Math.round(performance.now())")
        self.evaluate(f"{PRESS}({woken_at})")
        self.wait_for(".tape")
        off_at = woken_at + 1200
        yield
        for number, mark in enumerate(morse, 1):
            pressed_at = off_at + (500 if mark == "." else 1500)
            self.evaluate(f"{PRESS}({pressed_at})")
            self.wait_for(f".played[aria-label^='Round {number}:']")
            yield
            off_at = pressed_at + 10 * int(self.read(".outcome")[0].split("+")[1])

    def open_remembering(self, *games):
        """Opens the start screen, once these games have been played in turn."""
        self.open("localStorage.muted = true; delete localStorage.games")
        for morse in games:
            list(self.play_ahead(morse))
            self.open()
