"""Drives the built site in a real Chromium, for what Stet's test tabs can't do: switch tabs, keep a
page for Back, and force colors. The scripts beside this one import it."""
import contextlib
import functools
import http.server
import json
import os
import shutil
import subprocess
import tempfile
import threading
import time

PATIENCE = 30  # seconds
KEY_CODES = {"Tab": 9, "Enter": 13, "Shift": 16, "ArrowLeft": 37, "ArrowUp": 38, "ArrowRight": 39, "ArrowDown": 40}


class QuietHandler(http.server.SimpleHTTPRequestHandler):
    def log_message(self, *_):
        pass


@contextlib.contextmanager
def browser():
    """A new browser, with the site in SITE served to it."""
    handler = functools.partial(QuietHandler, directory=os.environ["SITE"])
    server = http.server.ThreadingHTTPServer(("127.0.0.1", 0), handler)
    threading.Thread(target=server.serve_forever, daemon=True).start()
    with tempfile.TemporaryDirectory(ignore_cleanup_errors=True) as profile:
        chromium = Browser(profile, f"http://127.0.0.1:{server.server_port}")
        try:
            yield chromium
        finally:
            chromium.close()
            server.shutdown()


class Browser:
    def __init__(self, profile, origin):
        program = os.environ.get("CHROME_PATH") or shutil.which("chromium")
        flags = ["--headless", "--no-sandbox", "--remote-debugging-pipe", f"--user-data-dir={profile}"]

        # Chromium reads its commands from file 3, and answers on file 4.
        self.process = subprocess.Popen(
            ["sh", "-c", 'exec "$@" 3<&0 4>&1 >/dev/null 2>&1', "sh", program, *flags, "about:blank"],
            stdin=subprocess.PIPE,
            stdout=subprocess.PIPE,
        )
        self.origin, self.sent, self.unread = origin, 0, b""

    def call(self, method, session=None, **params):
        self.sent += 1
        command = {"id": self.sent, "method": method, "params": params}
        if session:
            command["sessionId"] = session
        self.process.stdin.write(json.dumps(command).encode() + b"\0")
        self.process.stdin.flush()
        while (reply := self.receive()).get("id") != self.sent:
            pass
        if "error" in reply:
            raise RuntimeError(f"{method}: {reply['error']}")
        return reply["result"]

    def receive(self):
        while b"\0" not in self.unread:
            more = self.process.stdout.read1()
            if not more:
                raise EOFError("Chromium has gone")
            self.unread += more
        message, _, self.unread = self.unread.partition(b"\0")
        return json.loads(message)

    def open_tab(self, address=None):
        tab = Tab(self)
        if address:
            tab.visit(address)
        return tab

    def close(self):
        with contextlib.suppress(EOFError, BrokenPipeError):
            self.call("Browser.close")
        self.process.wait()


class Tab:
    def __init__(self, chromium):
        self.chromium = chromium
        target = chromium.call("Target.createTarget", url="about:blank")["targetId"]
        self.session = chromium.call("Target.attachToTarget", targetId=target, flatten=True)["sessionId"]
        self.resize(1280, 800)
        self.show()

    def call(self, method, **params):
        return self.chromium.call(method, self.session, **params)

    def resize(self, width, height):
        self.call("Emulation.setDeviceMetricsOverride", width=width, height=height, deviceScaleFactor=1, mobile=False)

    def run(self, script):
        reply = self.call("Runtime.evaluate", expression=script, returnByValue=True, awaitPromise=True)
        if "exceptionDetails" in reply:
            raise RuntimeError(f"{script}: {reply['result'].get('description')}")
        return reply["result"].get("value")

    def wait_until(self, script):
        deadline = time.monotonic() + PATIENCE
        while time.monotonic() < deadline:
            # A page that's being replaced can't answer.
            with contextlib.suppress(RuntimeError):
                if self.run(f"Boolean({script})"):
                    return
            time.sleep(0.05)
        raise TimeoutError(script)

    def settle(self):
        """Waits until the page has drawn all that has happened."""
        self.run("new Promise(done => requestAnimationFrame(() => requestAnimationFrame(done)))")

    def leave_by(self, method, **params):
        self.run("window.isLeaving = true; onpageshow = onpopstate = () => { isLeaving = false }")
        self.call(method, **params)
        self.wait_until("!window.isLeaving && document.querySelector('main')")
        self.settle()

    def visit(self, address):
        self.leave_by("Page.navigate", url=self.chromium.origin + address)

    def go(self, distance):
        """Goes back or forward through the history, as far as it can."""
        history = self.call("Page.getNavigationHistory")

        # The first entry is the blank page that the tab began with.
        index = max(1, min(history["currentIndex"] + distance, len(history["entries"]) - 1))
        if index != history["currentIndex"]:
            self.leave_by("Page.navigateToHistoryEntry", entryId=history["entries"][index]["id"])

    def show(self):
        self.call("Page.bringToFront")
        self.wait_until("document.hasFocus() && !document.hidden")
        self.settle()

    def texts(self, selector):
        return self.run(f"[...document.querySelectorAll({json.dumps(selector)})].map(it => it.innerText)")

    def box(self, selector):
        return self.run(f"document.querySelector({json.dumps(selector)}).getBoundingClientRect().toJSON()")

    def middle(self, selector):
        box = self.box(selector)
        return {"x": box["x"] + box["width"] / 2, "y": box["y"] + box["height"] / 2}

    def hover(self, selector):
        self.call("Input.dispatchMouseEvent", type="mouseMoved", **self.middle(selector))
        self.settle()

    def click(self, selector):
        self.hover(selector)
        place = self.middle(selector)
        for kind in ("mousePressed", "mouseReleased"):
            self.call("Input.dispatchMouseEvent", type=kind, button="left", clickCount=1, **place)
        self.settle()

    def tap(self, selector):
        self.call("Input.dispatchTouchEvent", type="touchStart", touchPoints=[self.middle(selector)])
        self.call("Input.dispatchTouchEvent", type="touchEnd", touchPoints=[])
        self.settle()

    def press(self, *keys):
        for key in keys:
            event = {"key": key, "windowsVirtualKeyCode": KEY_CODES.get(key) or ord(key.upper())}
            self.call("Input.dispatchKeyEvent", type="keyDown", text="\r" if key == "Enter" else "", **event)
            self.call("Input.dispatchKeyEvent", type="keyUp", **event)
            self.settle()

    def tab_to(self, selector):
        """Presses the Tab key until the element has the focus. It starts from the top of the page,
        since going round past the bottom would take the focus into the browser's own controls."""
        self.run("document.querySelector('button').focus()")
        for _ in range(60):
            self.press("Tab")
            if self.run(f"document.activeElement.matches({json.dumps(selector)})"):
                return
        raise AssertionError(f"Tab never reaches {selector}")


def labeled(label):
    return f'[aria-label="{label}"]'


def expect(found, wanted, what):
    assert found == wanted, f"{what}: found {found!r}, and wanted {wanted!r}"
