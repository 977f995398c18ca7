"""Drives the built page in Chromium, for the settings that a page test can't change."""
import base64
import contextlib
import functools
import http.server
import json
import os
import shutil
import subprocess
import tempfile
import threading
from pathlib import Path

# These are there for every script that's run in the page.
HELPERS = """
const one = selector => document.querySelector(selector);
const all = selector => [...document.querySelectorAll(selector)];
const button = label => all("button").find(found => found.innerText.trim() == label);
const drawn = () => new Promise(done => requestAnimationFrame(() => setTimeout(done)));
const setMinutes = minutes => {
  one("input").value = minutes;
  one("input").dispatchEvent(new Event("input", {bubbles: true}));
};
const pressEscape = () =>
  one("main").dispatchEvent(new KeyboardEvent("keydown", {key: "Escape", bubbles: true}));

// A script that looks at no pixels would otherwise spend most of its time on painting each step.
// It then waits for the page to be settled, where others wait for it to be drawn.
const stopPainting = () => { one("main").style.opacity = 0; };
const settled = () => scheduler.yield();
"""


class QuietFiles(http.server.SimpleHTTPRequestHandler):
    def log_message(self, *_):
        pass


class Tab:
    """Speaks Chromium's DevTools protocol, in which each message is JSON and then a zero byte."""

    def __init__(self, chromium):
        self.chromium, self.unread, self.calls, self.session = chromium, b"", 0, {}
        target = self.call("Target.createTarget", url="about:blank")
        self.session = self.call("Target.attachToTarget", flatten=True, **target)

    def call(self, method, **params):
        self.calls += 1
        message = {"id": self.calls, "method": method, "params": params, **self.session}
        self.chromium.stdin.write(json.dumps(message).encode() + b"\0")
        self.chromium.stdin.flush()
        reply = self.receive("id", self.calls)
        assert "error" not in reply, reply
        return reply["result"]

    def receive(self, field, value):
        while True:
            while b"\0" not in self.unread:
                more = self.chromium.stdout.read1()
                assert more, "Chromium has gone"
                self.unread += more
            message, self.unread = self.unread.split(b"\0", 1)
            if (found := json.loads(message)).get(field) == value:
                return found

    def run(self, script):
        """Runs the body of a JavaScript function in the page, and gives what it returns."""
        reply = self.call("Runtime.evaluate", expression=f"(async () => {{{HELPERS}{script}}})()",
                          awaitPromise=True, returnByValue=True)
        assert "exceptionDetails" not in reply, reply
        return reply["result"].get("value")

    def resize(self, width, height, is_phone=False):
        """A phone can be zoomed. Any other window has a scroll bar that takes up room."""
        self.call("Emulation.setDeviceMetricsOverride", width=width, height=height,
                  deviceScaleFactor=1, mobile=is_phone)

    def set_media(self, features):
        # With less motion, the page opens at rest.
        wanted = {"prefers-reduced-motion": "reduce", **features}
        self.call("Emulation.setEmulatedMedia",
                  features=[{"name": name, "value": value} for name, value in wanted.items()])

    def middle(self, finder):
        """Where the middle of an element is on the screen, however the page is zoomed."""
        return complex(*self.run(f"""
            const box = {finder}.getBoundingClientRect(), {{offsetLeft, offsetTop, scale}} = visualViewport;
            return [(box.x + box.width / 2 - offsetLeft) * scale, (box.y + box.height / 2 - offsetTop) * scale];
        """))

    def fingers(self, change, *places):
        """Starts, moves or ends a touch. The places are those of all the fingers that are down."""
        zoom = self.run("return visualViewport.scale")
        points = [{"id": i, "x": at.real / zoom, "y": at.imag / zoom} for i, at in enumerate(places)]
        self.call("Input.dispatchTouchEvent", type=f"touch{change}", touchPoints=points)
        self.run("await drawn()")

    def screenshot(self, name, **options):
        Path("tmp/screenshots").mkdir(parents=True, exist_ok=True)
        self.run("await drawn()")
        png = self.call("Page.captureScreenshot", **options)["data"]
        Path(f"tmp/screenshots/{name}.png").write_bytes(base64.b64decode(png))


@contextlib.contextmanager
def open_page(width, height, is_phone=False, is_touched=False, font_size=16):
    program = (os.environ.get("CHROME") or os.environ.get("CHROME_PATH")
               or shutil.which("chromium") or "google-chrome")
    files = functools.partial(QuietFiles, directory=os.environ["SITE"])
    with (tempfile.TemporaryDirectory(ignore_cleanup_errors=True) as profile,
          http.server.ThreadingHTTPServer(("127.0.0.1", 0), files) as server):
        threading.Thread(target=server.serve_forever, daemon=True).start()

        # Chromium talks on descriptors 3 and 4. As root, it won't start with its sandbox.
        chromium = subprocess.Popen(
            ["sh", "-c", 'exec "$@" 3<&0 4>&1 >/dev/null 2>&1', "sh", program, "--headless",
             "--remote-debugging-pipe", f"--user-data-dir={profile}",
             f"--blink-settings=defaultFontSize={font_size}",
             *(["--no-sandbox"] if os.geteuid() == 0 else [])],
            stdin=subprocess.PIPE, stdout=subprocess.PIPE)
        try:
            tab = Tab(chromium)
            tab.resize(width, height, is_phone)
            tab.call("Emulation.setTouchEmulationEnabled", enabled=is_phone or is_touched,
                     maxTouchPoints=5)
            tab.set_media({})
            tab.call("Page.enable")
            tab.call("Page.navigate", url=f"http://127.0.0.1:{server.server_port}/")
            tab.receive("method", "Page.loadEventFired")
            tab.run("while (!one('main')) await drawn()")
            yield tab
        finally:
            chromium.terminate()
            chromium.wait()
            server.shutdown()
