"""Opens the built site in Chromium, and reads back the pixels that it paints."""
import base64
import contextlib
import functools
import http.server
import json
import os
import shutil
import struct
import subprocess
import tempfile
import threading
import zlib

# Pixels across each CSS pixel, so that the thinnest stroke of a digit fills some of them.
SCALE = 3


class Page:
    """A tab, driven by the DevTools protocol."""

    def __init__(self, browser, address):
        self.browser, self.address, self.session, self.unread = browser, address, {}, b""
        target = self.send("Target.createTarget", url="about:blank")
        self.session = self.send("Target.attachToTarget", flatten=True, **target)
        self.send("Page.enable")

    def receive(self):
        while b"\0" not in self.unread:
            more = self.browser.stdout.read1()
            assert more, "Chromium has stopped"
            self.unread += more
        message, self.unread = self.unread.split(b"\0", 1)
        return json.loads(message)

    def send(self, method, **params):
        request = {"id": 1, "method": method, "params": params, **self.session}
        self.browser.stdin.write(json.dumps(request).encode() + b"\0")
        self.browser.stdin.flush()
        while "id" not in (reply := self.receive()):
            pass
        assert "result" in reply, reply
        return reply["result"]

    def run(self, script):
        reply = self.send("Runtime.evaluate", expression=script, returnByValue=True, awaitPromise=True)
        assert "exceptionDetails" not in reply, (script, reply["result"])
        return reply["result"].get("value")

    def on(self, selector, script):
        """Runs the script with `it` standing for the first element that matches."""
        return self.run(f"(it => {script})(document.querySelector({json.dumps(selector)}))")

    def settle(self):
        """Waits for the next frame, and then for any transition to end."""
        self.run("new Promise(done => requestAnimationFrame(() => requestAnimationFrame(done)))")
        self.run("""Promise.allSettled(document.getAnimations()
            .filter(it => it instanceof CSSTransition).map(it => it.finished))""")

    def set_colors(self, scheme, is_forced):
        self.send("Emulation.setEmulatedMedia", features=[
            {"name": "prefers-color-scheme", "value": scheme},
            {"name": "forced-colors", "value": "active" if is_forced else "none"},
        ])

    def open(self, progress, width, scheme, is_forced=False):
        self.send("Emulation.setDeviceMetricsOverride",
                  width=width, height=800, deviceScaleFactor=SCALE, mobile=False)
        self.set_colors(scheme, is_forced)
        saving = self.send("Page.addScriptToEvaluateOnNewDocument",
                           source=f"localStorage.progress = {json.dumps(json.dumps(progress))}")
        self.send("Page.navigate", url=self.address)
        while self.receive().get("method") != "Page.loadEventFired":
            pass
        self.send("Page.removeScriptToEvaluateOnNewDocument", **saving)
        for _ in range(300):
            self.settle()
            if self.on("main", "it !== null"):
                return
        raise AssertionError("the page didn't open")

    def pixels(self, selector):
        """The color of each pixel in an element's box, whatever is drawn over or under it."""
        return self.capture(**self.box(selector))

    def box(self, selector):
        """Scrolls an element into view, and says where it is on the page."""
        return self.on(selector, """{
            it.scrollIntoView({block: "center", behavior: "instant"})
            const {x, y, width, height} = it.getBoundingClientRect()
            return {x: x + scrollX, y: y + scrollY, width, height}
        }""")

    def color_at(self, x, y):
        pixels = self.capture(x=int(x), y=int(y), width=1, height=1)
        return pixels[int(y % 1 * SCALE) * SCALE + int(x % 1 * SCALE)]

    def capture(self, **box):
        clip = {**box, "scale": 1}
        return read_png(base64.b64decode(self.send("Page.captureScreenshot", clip=clip)["data"]))


def read_png(png):
    width, height, depth, kind = struct.unpack(">IIBB", png[16:26])
    assert depth == 8
    step = {2: 3, 6: 4}[kind]
    packed, at = b"", 8
    while at < len(png):
        size, name = struct.unpack(">I4s", png[at:at + 8])
        if name == b"IDAT":
            packed += png[at + 8:at + 8 + size]
        at += size + 12

    # Each row begins with the number of a filter, and is padded here with a black pixel.
    rows, stride = zlib.decompress(packed), width * step + 1
    above, colors = bytes(step + width * step), []
    for start in range(0, height * stride, stride):
        row = bytearray(step) + rows[start + 1:start + stride]
        for at in range(step, len(row)):
            left, up, corner = row[at - step], above[at], above[at - step]
            nearest = min(left, up, corner, key=lambda it: abs(left + up - corner - it))
            row[at] = (row[at] + [0, left, up, (left + up) // 2, nearest][rows[start]]) % 256
        colors += [tuple(row[at:at + 3]) for at in range(step, len(row), step)]
        above = row
    return colors


class QuietFiles(http.server.SimpleHTTPRequestHandler):
    def log_message(self, *_):
        pass


@contextlib.contextmanager
def page():
    names = [os.environ.get("CHROME_PATH", ""), "chromium", "chrome-headless-shell", "google-chrome"]
    program = next(filter(None, map(shutil.which, names)), None)
    assert program, "Chromium isn't on PATH, and CHROME_PATH doesn't name it"

    files = functools.partial(QuietFiles, directory=os.environ["SITE"])
    server = http.server.ThreadingHTTPServer(("127.0.0.1", 0), files)
    threading.Thread(target=server.serve_forever, daemon=True).start()

    # Chromium talks on descriptors 3 and 4, and quits when they close. It only opens our own page,
    # so it does without its sandbox, which many containers lack.
    with tempfile.TemporaryDirectory(ignore_cleanup_errors=True) as profile, subprocess.Popen(
        ["sh", "-c", 'exec "$@" 3<&0 4>&1 >/dev/null 2>&1', "sh", program, "--headless", "--no-sandbox",
         "--remote-debugging-pipe", "--hide-scrollbars", f"--user-data-dir={profile}"],
        stdin=subprocess.PIPE, stdout=subprocess.PIPE,
    ) as browser:
        yield Page(browser, f"http://127.0.0.1:{server.server_port}/")
