"""Drives the built site in Chromium, to do what a page test can't: kill it, see colors and hear."""
import contextlib
import fcntl
import functools
import http.server
import json
import os
import select
import shutil
import signal
import subprocess
import sys
import tempfile
import threading
import time

PATIENCE = 60  # seconds


class QuietHandler(http.server.SimpleHTTPRequestHandler):
    def log_message(self, *_):
        pass


@functools.cache
def site_address():
    """The site is served from the first call until the script ends."""
    handler = functools.partial(QuietHandler, directory=os.environ["SITE"])
    server = http.server.ThreadingHTTPServer(("127.0.0.1", 0), handler)
    threading.Thread(target=server.serve_forever, daemon=True).start()
    return f"http://127.0.0.1:{server.server_port}/"


def new_profile():
    """A folder for a browser's data, which goes at the end of `with`."""
    return tempfile.TemporaryDirectory(ignore_cleanup_errors=True)


@contextlib.contextmanager
def fresh_browser():
    with new_profile() as profile, Browser(profile) as browser:
        yield browser


def element(selector):
    """The JavaScript that finds an element by its selector."""
    return f"document.querySelector({json.dumps(selector)})"


def button(label):
    """The JavaScript that finds a button by its label."""
    return f"""[...document.querySelectorAll("button")]
        .find(it => (it.ariaLabel ?? it.textContent) == {json.dumps(label)})"""


class Browser:
    """A browser with a tab open. It keeps its data in `profile`, and is killed at the end of `with`."""

    def __init__(self, profile):
        program = os.environ.get("CHROME_PATH") or shutil.which("chromium")
        if not program:
            with open(os.environ["SKIP_FILE"], "w") as reason:
                reason.write("Chromium wasn't found.")
            sys.exit(0)

        # Chromium reads commands from descriptor 3, and replies on 4.
        its_input, self.commands = os.pipe()
        self.replies, its_output = os.pipe()
        ends = [fcntl.fcntl(end, fcntl.F_DUPFD, 10) for end in (its_input, its_output)]
        self.process = subprocess.Popen(
            ["bash", "-c", f'exec "$@" 3<&{ends[0]} 4>&{ends[1]}', "bash", program, "--headless",
             "--no-sandbox", "--remote-debugging-pipe", f"--user-data-dir={profile}"],
            pass_fds=ends, stderr=subprocess.DEVNULL, start_new_session=True)
        self.unread, self.last_id, self.session = b"", 0, {}

    def __enter__(self):
        self.new_tab()
        return self

    def __exit__(self, *_):
        os.killpg(self.process.pid, signal.SIGKILL)
        self.process.wait()

    def new_tab(self):
        """Later calls go to it, until `session` is set to another's."""
        self.session = {}
        target = self.call("Target.createTarget", url="about:blank")
        self.session = self.call("Target.attachToTarget", flatten=True, **target)
        return self.session

    def call(self, method, **params):
        self.last_id += 1
        command = {"id": self.last_id, "method": method, "params": params, **self.session}
        os.write(self.commands, json.dumps(command).encode() + b"\0")
        while True:
            while b"\0" not in self.unread:
                assert select.select([self.replies], [], [], PATIENCE)[0], f"no reply to {method}"
                self.unread += os.read(self.replies, 1 << 20)
            text, self.unread = self.unread.split(b"\0", 1)
            reply = json.loads(text)
            if reply.get("id") == self.last_id:
                return reply["result"]

    def value_of(self, code):
        reply = self.call("Runtime.evaluate", expression=code, returnByValue=True, awaitPromise=True)
        assert "exceptionDetails" not in reply, reply
        return reply["result"].get("value")

    def wait_for(self, condition):
        deadline = time.monotonic() + PATIENCE
        while not self.value_of(f"Boolean({condition})"):
            assert time.monotonic() < deadline, f"never true: {condition}"
            time.sleep(0.1)

    def resize(self, width, height, is_mobile=False):
        self.call("Emulation.setDeviceMetricsOverride",
                  width=width, height=height, deviceScaleFactor=1, mobile=is_mobile)

    def visit(self, link=None):
        """Opens the page, with a dance such as "hct---end" if there's a link."""
        self.call("Page.navigate", url=site_address() + (f"?dance={link}" if link else ""))

        # The page takes a link out of the address once it has opened that dance.
        self.wait_for(f"{element('#timeline')} && location.search == ''")

    def box_of(self, target):
        """`target` comes from `element` or `button`, here and below."""
        self.wait_for(target)
        return self.value_of(f"{target}.getBoundingClientRect().toJSON()")

    def moves_on(self, selector=".tile"):
        """The moves on those tiles, such as ["hop", "turn left"]."""
        return self.value_of(f"""[...document.querySelectorAll({json.dumps(selector)})]
            .map(tile => tile.ariaLabel.split(": ")[1])""")

    def click(self, label):
        self.value_of(f"{button(label)}.click()")

    def mouse_at(self, kind, x, y):
        """Sends a real event, which a browser tells apart from `click`'s."""
        self.call("Input.dispatchMouseEvent", type=kind, button="left", clickCount=1, x=x, y=y)

    def mouse(self, kind, target):
        box = self.box_of(target)
        self.mouse_at(kind, box["x"] + box["width"] / 2, box["y"] + box["height"] / 2)

    def tap(self, target):
        self.mouse("mousePressed", target)
        self.mouse("mouseReleased", target)

    def drag(self, target, to):
        self.mouse("mousePressed", target)
        for kind in ["mouseMoved", "mouseMoved", "mouseReleased"]:
            self.mouse(kind, to)

    def press(self, key):
        for kind in ["keyDown", "keyUp"]:
            text = "\r" if key == "Enter" else ""
            self.call("Input.dispatchKeyEvent", type=kind, key=key, text=text)
