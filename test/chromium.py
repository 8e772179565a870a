"""Serves the built site, and drives it in Chromium through the DevTools protocol."""
import functools
import http.server
import json
import os
import shutil
import subprocess
import tempfile
import threading
import time
import unittest

BUTTONS = {"left": 1, "right": 2, "middle": 4}
WAKING_MS = 1200
ALL_LONG = "-" * 40

# A press can be dated ahead, so that a game needn't take its minute.
PRESS = """(timeStamp => {
    const press = new KeyboardEvent('keydown', { key: ' ', bubbles: true, cancelable: true })
    Object.defineProperty(press, 'timeStamp', { value: timeStamp })
    document.querySelector('#switch').dispatchEvent(press)
})"""


def sleep_until(moment):
    time.sleep(max(0, moment - time.time()))


class QuietHandler(http.server.SimpleHTTPRequestHandler):
    def log_message(self, *_):
        pass


def find_chromium():
    names = [os.getenv("CHROME"), os.getenv("CHROME_PATH"), "chromium", "google-chrome"]
    for name in filter(None, names):
        if shutil.which(name):
            return name
    raise FileNotFoundError("Put Chromium on PATH, or set CHROME_PATH.")


class PageTest(unittest.TestCase):
    def setUp(self):
        handler = functools.partial(QuietHandler, directory=os.environ["SITE"])
        server = self.enterContext(http.server.ThreadingHTTPServer(("127.0.0.1", 0), handler))
        threading.Thread(target=server.serve_forever, daemon=True).start()
        self.addCleanup(server.shutdown)
        self.address = f"http://127.0.0.1:{server.server_port}/"

        profile = self.enterContext(tempfile.TemporaryDirectory(ignore_cleanup_errors=True))
        flags = ["--headless", "--remote-debugging-pipe", "--disable-background-networking"]
        flags += ["--window-size=1280,1000", f"--user-data-dir={profile}"]
        if os.geteuid() == 0:
            flags.append("--no-sandbox")  # Chromium has none for root.

        # Chromium reads commands from descriptor 3, answers on 4, and exits when they're closed.
        self.browser = self.enterContext(subprocess.Popen(
            ["sh", "-c", 'exec "$@" 3<&0 4>&1 >/dev/null 2>&1', "sh", find_chromium(), *flags],
            stdin=subprocess.PIPE,
            stdout=subprocess.PIPE,
        ))
        self.session, self.unread, self.held_buttons = {}, b"", 0
        target = self.call("Target.createTarget", url="about:blank")
        self.session = self.call("Target.attachToTarget", flatten=True, **target)
        self.call("Page.enable")
        self.call("Emulation.setFocusEmulationEnabled", enabled=True)

    def call(self, method, **params):
        command = {"id": 1, "method": method, "params": params, **self.session}
        self.browser.stdin.write(json.dumps(command).encode() + b"\0")
        self.browser.stdin.flush()
        while True:
            while b"\0" not in self.unread:
                self.unread += self.browser.stdout.read1() or self.fail("Chromium has exited.")
            text, self.unread = self.unread.split(b"\0", 1)
            message = json.loads(text)
            if "id" in message:
                self.assertNotIn("error", message)
                return message["result"]

    def evaluate(self, script):
        reply = self.call("Runtime.evaluate", expression=script, returnByValue=True)
        self.assertNotIn("exceptionDetails", reply)
        return reply["result"].get("value")

    def read(self, selector, name="textContent"):
        return self.evaluate(f"[...document.querySelectorAll({selector!r})].map(e => e.{name})")

    def wait_until(self, condition):
        deadline = time.monotonic() + 30
        while not self.evaluate(condition):
            self.assertLess(time.monotonic(), deadline, f"This never came true: {condition}")
            time.sleep(0.02)

    def wait_for(self, selector):
        self.wait_until(f"!!document.querySelector({selector!r})")

    def open(self, first_script=""):
        added = self.call("Page.addScriptToEvaluateOnNewDocument", source=first_script)
        self.call("Page.navigate", url=self.address)
        self.wait_for("#switch:focus .mood-asleep")
        self.call("Page.removeScriptToEvaluateOnNewDocument", **added)

    def set_screen(self, width, height, text=16, is_phone=True):
        size = {"width": width, "height": height, "deviceScaleFactor": 1}
        self.call("Emulation.setDeviceMetricsOverride", mobile=is_phone, **size)
        self.call("Emulation.setTouchEmulationEnabled", enabled=is_phone)
        self.call("Page.setFontSizes", fontSizes={"standard": text})

    def press_space(self, **params):
        for kind in ["keyDown", "keyUp"]:
            self.call("Input.dispatchKeyEvent", type=kind, key=" ", code="Space", **params)

    def middle_of(self, selector):
        [box] = self.read(selector, "getBoundingClientRect().toJSON()")
        return {"x": box["x"] + box["width"] / 2, "y": box["y"] + box["height"] / 2}

    def set_down(self, way, point, timestamp, is_down):
        """Puts down or lifts `way`, which is "finger" or one of the mouse's BUTTONS."""
        if way == "finger":
            kind, points = ("touchStart", [point]) if is_down else ("touchEnd", [])
            self.call("Input.dispatchTouchEvent", type=kind, timestamp=timestamp, touchPoints=points)
        else:
            others = self.held_buttons & ~BUTTONS[way]
            self.held_buttons = others | BUTTONS[way] if is_down else others
            kind = "mousePressed" if is_down else "mouseReleased"
            state = {"button": way, "buttons": self.held_buttons, "clickCount": 1, **point}
            self.call("Input.dispatchMouseEvent", type=kind, timestamp=timestamp, **state)

    def put_down(self, way, point, timestamp):
        self.set_down(way, point, timestamp, True)

    def lift(self, way, point, timestamp):
        self.set_down(way, point, timestamp, False)

    def press(self, way, point, timestamp):
        self.put_down(way, point, timestamp)
        self.lift(way, point, timestamp)

    def use_mouse(self, point, steps):
        """Each step is a time and a button, which goes down if it's up, and up if it's down."""
        for timestamp, button in steps:
            self.set_down(button, point, timestamp, not self.held_buttons & BUTTONS[button])

    def press_switch(self, way, timestamp):
        """Here `way` may also be "space"."""
        if way == "space":
            self.press_space(timestamp=timestamp)
        else:
            self.press(way, self.middle_of("#switch"), timestamp)

    def wake(self, way="space"):
        """Returns the time when the first wait will begin, and doesn't wait for it."""
        now = time.time()
        self.press_switch(way, now)
        self.wait_for(".tape")
        return now + WAKING_MS / 1000

    def wait_for_round(self, number):
        self.wait_for(f".played[aria-label^='Round {number}:']")

    def waits(self):
        """Whether each wait on the tape was "short" or "long"."""
        return [label.split()[-1] for label in self.read(".played", "ariaLabel")]

    def on_ms(self):
        """How long the latest round keeps the switch on, at a hundredth of a second a point."""
        return 10 * int(self.read(".outcome")[0].split("+")[1])

    def settle(self):
        """Waits until the page has heard all that was sent, and has drawn it."""
        frames = "new Promise(done => requestAnimationFrame(() => requestAnimationFrame(done)))"
        self.call("Runtime.evaluate", expression=frames, awaitPromise=True)

    def play(self, waits):
        """Wakes the box, and plays a round after each of these waits, in seconds."""
        self.wake()
        for number, wait in enumerate(waits, 1):
            self.wait_for(".bulb:not(.lit)")
            time.sleep(wait)
            self.press_space()
            self.wait_for_round(number)
        self.wait_for(".bulb:not(.lit)")

    def play_ahead(self, morse, after_each_press=lambda: None):
        """Wakes the box and plays these waits, without waiting for them."""
        woken_at = self.evaluate("Math.round(performance.now())")
        self.evaluate(f"{PRESS}({woken_at})")
        self.wait_for(".tape")
        off_at = woken_at + WAKING_MS
        after_each_press()
        for number, mark in enumerate(morse, 1):
            pressed_at = off_at + (500 if mark == "." else 1500)
            self.evaluate(f"{PRESS}({pressed_at})")
            self.wait_for_round(number)
            after_each_press()
            off_at = pressed_at + self.on_ms()

    def open_remembering(self, *games):
        """Opens the start screen, once these games have been played in turn."""
        self.open("localStorage.muted = true; delete localStorage.games")
        for morse in games:
            self.play_ahead(morse)
            self.open()

    def open_listed(self, place):
        """Opens a game in the start screen's list, counting from 1."""
        self.evaluate(f"document.querySelector('.recollection li:nth-child({place}) button').click()")
        self.wait_for(".notes")
