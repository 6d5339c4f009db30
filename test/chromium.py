"""The built site in a plain Chromium, for what the browser does by itself and a page test hides."""
import contextlib
import functools
import http.server
import json
import os
import shutil
import subprocess
import tempfile
import threading
import time

FLAGS = [
    "--headless",
    "--remote-debugging-pipe",
    "--enable-unsafe-webgpu",
    "--enable-features=Vulkan",
    "--use-vulkan=swiftshader",
    "--use-webgpu-adapter=swiftshader",
    "--use-angle=swiftshader",
]

# The GPU is drawn in software, so nothing is drawn, and each frame counts as a tenth of a second.
HURRY = """
GPURenderPassEncoder.prototype.draw = GPURenderPassEncoder.prototype.drawIndexed = () => {};
const ask = requestAnimationFrame;
let frames = 0;
window.requestAnimationFrame = draw => ask(() => draw(100 * ++frames));
"""


class QuietFiles(http.server.SimpleHTTPRequestHandler):
    def log_message(self, *_):
        pass


class Tab:
    def __init__(self, browser):
        self.browser, self.last_id, self.unread, self.session = browser, 0, b"", {}
        target = self.send("Target.createTarget", url="about:blank")
        self.session = self.send("Target.attachToTarget", flatten=True, **target)

    def post(self, method, **params):
        self.last_id += 1
        message = {"id": self.last_id, "method": method, "params": params, **self.session}
        self.browser.stdin.write(json.dumps(message).encode() + b"\0")
        self.browser.stdin.flush()

    def send(self, method, **params):
        self.post(method, **params)
        while True:
            while b"\0" not in self.unread:
                more = self.browser.stdout.read1()
                assert more, "Chromium has stopped"
                self.unread += more
            line, self.unread = self.unread.split(b"\0", 1)
            reply = json.loads(line)
            if reply.get("id") == self.last_id:
                assert "result" in reply, reply
                return reply["result"]

    def read(self, expression):
        reply = self.send(
            "Runtime.evaluate", expression=expression, returnByValue=True, awaitPromise=True
        )
        assert "exceptionDetails" not in reply, reply
        return reply["result"].get("value")

    def wait_until(self, condition):
        deadline = time.monotonic() + 120
        while not self.read(f"Boolean({condition})"):
            assert time.monotonic() < deadline, f"never true: {condition}"
            time.sleep(0.05)

    def middle_of(self, selector):
        box = self.read(f"document.querySelector({selector!r}).getBoundingClientRect().toJSON()")
        return box["x"] + box["width"] / 2, box["y"] + box["height"] / 2

    def touch(self, kind, *fingers):
        points = [{"id": k, "x": x, "y": y} for k, (x, y) in enumerate(fingers)]
        self.send("Input.dispatchTouchEvent", type=kind, touchPoints=points)

    def tap(self, selector):
        """It doesn't wait with the finger down, since a busy page would make that a long press."""
        x, y = self.middle_of(selector)
        self.post("Input.dispatchTouchEvent", type="touchStart", touchPoints=[{"x": x, "y": y}])
        self.touch("touchEnd")

    def key(self, kind, key, code):
        self.send("Input.dispatchKeyEvent", type=kind, key=key, windowsVirtualKeyCode=code)


@contextlib.contextmanager
def open_phone(width, height):
    """Opens the site that SITE names, as `stet test --scripts` sets it."""
    files = functools.partial(QuietFiles, directory=os.environ["SITE"])
    server = http.server.ThreadingHTTPServer(("127.0.0.1", 0), files)
    threading.Thread(target=server.serve_forever, daemon=True).start()
    program = os.environ.get("CHROME_PATH") or shutil.which("chromium") or "google-chrome"

    # Chromium won't start as root with its sandbox. It talks on descriptors 3 and 4.
    flags = FLAGS + (["--no-sandbox"] if os.geteuid() == 0 else [])
    command = ["sh", "-c", 'exec "$@" 3<&0 4>&1 </dev/null >/dev/null 2>&1', "sh", program, *flags]
    with tempfile.TemporaryDirectory(ignore_cleanup_errors=True) as profile:
        command.append(f"--user-data-dir={profile}")

        # It stops when its input is closed.
        with subprocess.Popen(command, stdin=subprocess.PIPE, stdout=subprocess.PIPE) as browser:
            tab = Tab(browser)
            screen = {"width": width, "height": height, "deviceScaleFactor": 1, "mobile": True}
            tab.send("Emulation.setDeviceMetricsOverride", **screen)
            tab.send("Emulation.setTouchEmulationEnabled", enabled=True, maxTouchPoints=5)
            tab.send("Page.enable")
            tab.send("Page.addScriptToEvaluateOnNewDocument", source=HURRY)
            tab.send("Page.navigate", url=f"http://127.0.0.1:{server.server_port}/")
            tab.wait_until("document.querySelector('.figures')")
            yield tab
