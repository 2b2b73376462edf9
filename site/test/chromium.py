"""Drives the built site in Chromium, to do what a page test can't: kill it, see colors and hear."""
import fcntl
import functools
import http.server
import json
import os
import select
import shutil
import signal
import subprocess
import sys
import threading
import time

PATIENCE = 60  # seconds


class QuietHandler(http.server.SimpleHTTPRequestHandler):
    def log_message(self, *_):
        pass


def serve_site():
    """Serves the site until the script ends, and returns its address."""
    handler = functools.partial(QuietHandler, directory=os.environ["SITE"])
    server = http.server.ThreadingHTTPServer(("127.0.0.1", 0), handler)
    threading.Thread(target=server.serve_forever, daemon=True).start()
    return f"http://127.0.0.1:{server.server_port}/"


class Browser:
    """A browser with a tab open. It keeps its data in `profile`, and is killed at the end of `with`."""

    def __init__(self, profile):
        program = os.environ.get("CHROME_PATH") or shutil.which("chromium")
        if not program:
            with open(os.environ["SKIP_FILE"], "w") as reason:
                reason.write("Chromium wasn't found.")
            sys.exit(0)

        # Chromium reads commands from descriptor 3, and replies on 4.
        its_input, self.commands = os.pipe()
        self.replies, its_output = os.pipe()
        ends = [fcntl.fcntl(end, fcntl.F_DUPFD, 10) for end in (its_input, its_output)]
        self.process = subprocess.Popen(
            ["bash", "-c", f'exec "$@" 3<&{ends[0]} 4>&{ends[1]}', "bash", program, "--headless",
             "--no-sandbox", "--remote-debugging-pipe", f"--user-data-dir={profile}"],
            pass_fds=ends, stderr=subprocess.DEVNULL, start_new_session=True)
        self.unread, self.last_id, self.session = b"", 0, {}

    def __enter__(self):
        self.new_tab()
        return self

    def __exit__(self, *_):
        os.killpg(self.process.pid, signal.SIGKILL)
        self.process.wait()

    def new_tab(self):
        """Later calls go to it, until `session` is set to another's."""
        self.session = {}
        target = self.call("Target.createTarget", url="about:blank")
        self.session = self.call("Target.attachToTarget", flatten=True, **target)
        return self.session

    def call(self, method, **params):
        self.last_id += 1
        command = {"id": self.last_id, "method": method, "params": params, **self.session}
        os.write(self.commands, json.dumps(command).encode() + b"\0")
        while True:
            while b"\0" not in self.unread:
                assert select.select([self.replies], [], [], PATIENCE)[0], f"no reply to {method}"
                self.unread += os.read(self.replies, 1 << 20)
            text, self.unread = self.unread.split(b"\0", 1)
            reply = json.loads(text)
            if reply.get("id") == self.last_id:
                return reply["result"]

    def value_of(self, code):
        reply = self.call("Runtime.evaluate", expression=code, returnByValue=True, awaitPromise=True)
        assert "exceptionDetails" not in reply, reply
        return reply["result"].get("value")

    def wait_for(self, condition):
        deadline = time.monotonic() + PATIENCE
        while not self.value_of(f"Boolean({condition})"):
            assert time.monotonic() < deadline, f"never true: {condition}"
            time.sleep(0.1)

    def visit(self, address):
        self.call("Page.navigate", url=address)
        self.wait_for("document.querySelector('#timeline')")

    def click(self, label):
        self.value_of(f"""[...document.querySelectorAll("button")]
            .find(it => (it.ariaLabel ?? it.textContent) == {json.dumps(label)}).click()""")

    def mouse(self, kind, selector):
        """Sends a real event, which a browser tells apart from `click`'s, to an element's middle."""
        element = f"document.querySelector({json.dumps(selector)})"
        self.wait_for(element)
        box = self.value_of(f"{element}.getBoundingClientRect().toJSON()")
        self.call("Input.dispatchMouseEvent", type=kind, button="left", clickCount=1,
                  x=box["x"] + box["width"] / 2, y=box["y"] + box["height"] / 2)

    def tap(self, selector):
        self.mouse("mousePressed", selector)
        self.mouse("mouseReleased", selector)

    def drag(self, selector, to):
        self.mouse("mousePressed", selector)
        for kind in ["mouseMoved", "mouseMoved", "mouseReleased"]:
            self.mouse(kind, to)

    def press(self, key):
        for kind in ["keyDown", "keyUp"]:
            text = "\r" if key == "Enter" else ""
            self.call("Input.dispatchKeyEvent", type=kind, key=key, text=text)
