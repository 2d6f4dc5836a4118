"""Serves the built site on the loopback address, and drives one tab of Chromium over a pipe."""
import contextlib
import http.server
import json
import os
import shutil
import subprocess
import tempfile
import threading
import time

BROWSERS = ["chrome-headless-shell", "chromium", "chromium-browser", "google-chrome"]
PATIENCE_SECONDS = 30
LIFETIME_SECONDS = 300

# A key's `held` is a sum of these.
ALT, CTRL, META, SHIFT = 1, 2, 4, 8
ARROWS = ["ArrowLeft", "ArrowUp", "ArrowRight", "ArrowDown"]
KEY_CODES = {"Tab": 9, "Enter": 13, "?": 191, **dict(zip(ARROWS, [37, 38, 39, 40]))}

# Every prelude, and all that a script runs in the page, can use these.
SHARED_PRELUDE = """
  const all = selector => [...document.querySelectorAll(selector)]
  const texts = selector => all(selector).map(it => it.textContent)
  const button = name => all('button').find(it => it.textContent == name)
"""


def stroke(key, held):
    """The browser acts on a key only if it comes with its code, and any text that it types."""
    text = "\r" if key == "Enter" else key if len(key) == 1 else ""
    code = KEY_CODES.get(key) or ord(key.upper())
    return {"key": key, "windowsVirtualKeyCode": code, "text": text, "modifiers": held}


class Tab:
    def __init__(self, browser, address):
        self.browser, self.address = browser, address
        self.calls, self.unread, self.session = 0, b"", {}
        target = self.call("Target.createTarget", url="about:blank")
        self.session = self.call("Target.attachToTarget", flatten=True, **target)
        self.call("Page.enable")
        # A headless tab then has the focus, as one that a person is using does.
        self.call("Emulation.setFocusEmulationEnabled", enabled=True)
        # The clouds then keep still, so that two pictures can be compared.
        still = {"name": "prefers-reduced-motion", "value": "reduce"}
        self.call("Emulation.setEmulatedMedia", features=[still])

    def call(self, method, **params):
        self.calls += 1
        request = {"id": self.calls, "method": method, "params": params, **self.session}
        self.browser.stdin.write(json.dumps(request).encode() + b"\0")
        while True:
            while b"\0" not in self.unread:
                more = self.browser.stdout.read(1 << 20)
                assert more, "Chromium has stopped"
                self.unread += more
            message, self.unread = self.unread.split(b"\0", 1)
            reply = json.loads(message)
            if reply.get("id") == self.calls:
                assert "result" in reply, reply
                return reply["result"]

    def run(self, script):
        reply = self.call("Runtime.evaluate", expression=script, returnByValue=True, awaitPromise=True)
        assert "exceptionDetails" not in reply, reply
        return reply["result"].get("value")

    def open_game(self, game, prelude=""):
        """The prelude is JavaScript that runs before the page's own."""
        source = f"localStorage.game = {json.dumps(json.dumps(game))}; {SHARED_PRELUDE}{prelude}"
        self.call("Page.addScriptToEvaluateOnNewDocument", source=source)
        self.call("Page.navigate", url=self.address)
        self.wait_for("document.querySelector('canvas') != null", "the page didn't open")

    def stop_painting(self):
        """Painting is slow, so this stops it after the first frame, which sizes the canvas."""
        self.wait_for("all('canvas[width]').length > 0", "nothing was painted")
        self.run("requestAnimationFrame = () => 0")

    def resize(self, width, height, is_phone=False):
        screen = {"deviceScaleFactor": 2 if is_phone else 1, "mobile": is_phone}
        self.call("Emulation.setDeviceMetricsOverride", width=width, height=height, **screen)
        self.wait_for(f"innerWidth == {width} && innerHeight == {height}", "it wasn't resized")

    def key_down(self, key, held=0, is_repeat=False):
        details = stroke(key, held)
        self.call("Input.dispatchKeyEvent", type="keyDown", autoRepeat=is_repeat, **details)

    def key_up(self, key, held=0):
        self.call("Input.dispatchKeyEvent", type="keyUp", **stroke(key, held))

    def press(self, key, held=0):
        self.key_down(key, held)
        self.key_up(key, held)

    def wait_for_frame(self):
        self.run("new Promise(done => requestAnimationFrame(() => requestAnimationFrame(done)))")

    def wait_for(self, condition, complaint):
        deadline = time.monotonic() + PATIENCE_SECONDS
        while not self.run(condition):
            assert time.monotonic() < deadline, complaint
            time.sleep(0.1)


class WorkerScript:
    """How the server answers when the page asks for its worker's script.

    Each request waits for the next of the delays, in seconds, or else the last, until `release`.
    """

    def __init__(self, delays=(0,), is_refused=False):
        self.delays, self.is_refused = delays, is_refused
        self.requests, self.released = 0, threading.Event()

    def wait_to_answer(self):
        delay = self.delays[min(self.requests, len(self.delays) - 1)]
        self.requests += 1
        self.released.wait(delay)

    def release(self):
        self.released.set()


@contextlib.contextmanager
def open_tab(worker_script=None):
    worker_script = worker_script or WorkerScript()

    class Files(http.server.SimpleHTTPRequestHandler):
        def __init__(self, *connection):
            super().__init__(*connection, directory=os.environ["SITE"])

        def do_GET(self):
            if self.headers["Sec-Fetch-Dest"] == "worker":
                worker_script.wait_to_answer()
                if worker_script.is_refused:
                    return self.send_error(404)
            super().do_GET()

        def log_message(self, *_):
            pass

    names = [os.environ.get("CHROME"), os.environ.get("CHROME_PATH"), *map(shutil.which, BROWSERS)]
    program = next(filter(None, names), None)
    assert program, "Chromium wasn't found"

    server = http.server.ThreadingHTTPServer(("127.0.0.1", 0), Files)
    threading.Thread(target=server.serve_forever, daemon=True).start()
    profile = tempfile.mkdtemp()

    # Chromium's own sandbox doesn't start for root. It reads from file 3, and answers on file 4.
    flags = ["--headless", "--remote-debugging-pipe", f"--user-data-dir={profile}"]
    flags += ["--no-sandbox"] if os.geteuid() == 0 else []
    command = ["sh", "-c", 'exec "$@" 3<&0 4>&1 >/dev/null 2>&1', "sh", program, *flags]
    browser = subprocess.Popen(command, stdin=subprocess.PIPE, stdout=subprocess.PIPE, bufsize=0)
    watchdog = threading.Timer(LIFETIME_SECONDS, browser.kill)
    watchdog.start()
    try:
        yield Tab(browser, f"http://127.0.0.1:{server.server_port}/")
    finally:
        worker_script.release()
        browser.terminate()
        browser.wait()
        watchdog.cancel()
        server.shutdown()
        shutil.rmtree(profile, ignore_errors=True)
