"""Drives the built site in Chromium, for the input and the themes that a page test can't give."""
import base64
import contextlib
import functools
import http.server
import json
import os
import shutil
import subprocess
import sys
import tempfile
import threading
import time
import traceback

# The page gets a frame only when a test waits, so a busy machine changes no result.
FRAMES = """
  let now = 0, lastId = 0, waiting = new Map()
  window.requestAnimationFrame = callback => (waiting.set(++lastId, callback), lastId)
  window.cancelAnimationFrame = id => waiting.delete(id)
  window.passTime = async ms => {
    do {
      const step = Math.min(ms, 50), due = waiting
      ms -= step, now += step, waiting = new Map()
      due.forEach(callback => callback(now))
      await scheduler.postTask(() => {})
    } while (ms > 0)
  }
"""

SPREADING = "The oil is spreading."
STOPPED = "The oil has stopped spreading."

BUTTON_BITS = {"left": 1, "right": 2, "middle": 4}


class Browser:
    def __init__(self, address, profile):
        self.address = address
        self.last_id = 0
        self.unread = b""
        self.errors = []
        program = os.environ.get("CHROME_PATH") or shutil.which("chromium")
        flags = ["--headless", "--remote-debugging-pipe", f"--user-data-dir={profile}"]
        if os.geteuid() == 0:
            flags.append("--no-sandbox")  # Chromium has none for root.

        # Chromium takes its commands on descriptor 3, and answers on 4.
        self.process = subprocess.Popen(
            ["sh", "-c", 'exec "$@" 3<&0 4>&1 >/dev/null 2>&1', "sh", program, *flags],
            stdin=subprocess.PIPE, stdout=subprocess.PIPE)

    def call(self, method, session=None, **params):
        self.last_id += 1
        message = {"id": self.last_id, "method": method, "params": params}
        if session:
            message["sessionId"] = session
        self.process.stdin.write(json.dumps(message).encode() + b"\0")
        self.process.stdin.flush()
        while True:
            reply = self.read()
            if reply.get("method") == "Runtime.exceptionThrown":
                self.errors.append(reply["params"])
            if reply.get("id") == self.last_id:
                assert "result" in reply, (method, params, reply)
                return reply["result"]

    def read(self):
        while b"\0" not in self.unread:
            more = self.process.stdout.read1()
            assert more, "Chromium has gone"
            self.unread += more
        message, self.unread = self.unread.split(b"\0", 1)
        return json.loads(message)


class Tab:
    """A clock that has just started, at Steady, in a browser with no saved scores."""

    def __init__(self, browser, clock, high_contrast=None, reduced_motion=False):
        self.browser = browser
        self.context = browser.call("Target.createBrowserContext")
        target = browser.call("Target.createTarget", url="about:blank", **self.context)
        self.session = browser.call("Target.attachToTarget", flatten=True, **target)["sessionId"]
        self.buttons = set()
        self.mouse = {"x": 0, "y": 0}

        self.call("Runtime.enable")
        self.call("Page.enable")
        self.call("Page.addScriptToEvaluateOnNewDocument", source=f"{{{FRAMES}}}")
        self.call("Emulation.setFocusEmulationEnabled", enabled=True)
        self.resize(1280, 800)
        media = {"forced-colors": "active", "prefers-color-scheme": high_contrast} if high_contrast else {}
        if reduced_motion:
            media["prefers-reduced-motion"] = "reduce"
        self.call("Emulation.setEmulatedMedia",
                  features=[{"name": name, "value": value} for name, value in media.items()])

        self.call("Page.navigate", url=browser.address)
        deadline = time.time() + 60
        while not self.run("!!document.querySelector('#clutch')"):
            assert time.time() < deadline, "the page didn't load"
        self.time = time.time()
        self.open_clock(clock)

    def __enter__(self):
        return self

    def __exit__(self, *_):
        self.browser.call("Target.disposeBrowserContext", **self.context)
        errors, self.browser.errors = self.browser.errors, []
        assert not errors, errors

    def call(self, method, **params):
        return self.browser.call(method, self.session, **params)

    def run(self, script):
        reply = self.call("Runtime.evaluate", expression=script, awaitPromise=True, returnByValue=True)
        assert "exceptionDetails" not in reply, reply
        return reply["result"].get("value")

    def on(self, selector, expression):
        """The value of a JavaScript expression, in which `it` is the selector's element."""
        return self.run(f"(it => {expression})(document.querySelector({json.dumps(selector)}))")

    def wait(self, ms):
        self.time += ms / 1000
        self.run(f"passTime({ms})")

    def wait_for(self, advice):
        for _ in range(600):
            if advice in self.text(".coach"):
                return
            self.wait(50)
        raise AssertionError(f"the advice never said {advice!r}")

    def text(self, selector):
        return "|".join(self.run(
            f"[...document.querySelectorAll({json.dumps(selector)})].map(it => it.textContent)"))

    def standing(self):
        """The advice's headline, the count of slips and the teeth that are oiled."""
        return self.text(".coach strong, #slips, #oiled")

    def style(self, selector, name):
        return self.on(selector, f"getComputedStyle(it).{name}")

    def box(self, selector):
        return self.on(selector, "it.getBoundingClientRect().toJSON()")

    def middle(self, selector):
        box = self.box(selector)
        return {"x": box["x"] + box["width"] / 2, "y": box["y"] + box["height"] / 2}

    def resize(self, width, height):
        self.call("Emulation.setDeviceMetricsOverride",
                  width=width, height=height, deviceScaleFactor=1, mobile=False)

    def pixels(self, box):
        """The red, green and blue of each pixel in a box, drawn at twice its size."""
        clip = {side: box[side] for side in ["x", "y", "width", "height"]}
        png = self.call("Page.captureScreenshot", clip={**clip, "scale": 2})["data"]
        rgba = base64.b64decode(self.run(f"""(async () => {{
            const picture = await createImageBitmap(new Blob([Uint8Array.from(atob("{png}"), it => it.charCodeAt())]))
            const pen = new OffscreenCanvas(picture.width, picture.height).getContext("2d")
            pen.drawImage(picture, 0, 0)
            const {{ data }} = pen.getImageData(0, 0, picture.width, picture.height)
            return btoa(Array.from(data, it => String.fromCharCode(it)).join(""))
        }})()"""))
        return list(zip(rgba[0::4], rgba[1::4], rgba[2::4]))

    def reader_click(self, selector):
        """A screen reader's click, which is no part of a key's or a pointer's press."""
        place = self.middle(selector)
        self.on(selector, f"""it.dispatchEvent(Object.defineProperty(
            new PointerEvent('click', {{ bubbles: true, clientX: {place["x"]}, clientY: {place["y"]} }}),
            'timeStamp', {{ value: {self.time * 1000} - performance.timeOrigin }}))""")
        self.wait(0)

    def open_clock(self, name):
        self.reader_click("[aria-label=Clocks]")
        self.reader_click(f'.tile[aria-label="{name}"]')

    def send(self, kind, **params):
        self.call(f"Input.dispatch{kind}Event", timestamp=self.time, **params)
        self.wait(0)

    def press(self, key, code=None, **params):
        """Presses the key that's in this place on a US keyboard, and that types `key`."""
        code = code or f"Key{key.upper()}"
        self.send("Key", type="keyDown", key=key, code=code, **params)
        self.send("Key", type="keyUp", key=key, code=code)

    def send_mouse(self, kind, button, **params):
        bits = sum(BUTTON_BITS[held] for held in self.buttons)
        self.send("Mouse", type=kind, button=button, buttons=bits, **self.mouse, **params)

    def point_at(self, selector):
        self.mouse = self.middle(selector)
        self.send_mouse("mouseMoved", min(self.buttons, default="none"))

    def mouse_down(self, button):
        self.buttons.add(button)
        self.send_mouse("mousePressed", button, clickCount=1)

    def mouse_up(self, button):
        self.buttons.remove(button)
        self.send_mouse("mouseReleased", button, clickCount=1)


class QuietFiles(http.server.SimpleHTTPRequestHandler):
    def log_message(self, *_):
        pass


@contextlib.contextmanager
def open_browser(site):
    files = functools.partial(QuietFiles, directory=site)
    with http.server.ThreadingHTTPServer(("127.0.0.1", 0), files) as server:
        threading.Thread(target=server.serve_forever, daemon=True).start()
        with tempfile.TemporaryDirectory(ignore_cleanup_errors=True) as profile:
            browser = Browser(f"http://127.0.0.1:{server.server_port}/", profile)
            try:
                yield browser
            finally:
                browser.process.stdin.close()
                browser.process.wait()


def run_tests(*tests):
    """Gives each test a browser that serves the site in $SITE, and exits with 1 if any fails."""
    failures = 0
    with open_browser(os.environ["SITE"]) as browser:
        for test in tests:
            try:
                test(browser)
            except AssertionError:
                failures += 1
                print(f"failed: {test.__name__}\n{traceback.format_exc(limit=-2)}")
    sys.exit(failures > 0)
