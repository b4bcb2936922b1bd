"""Drives the built page in Chromium, for the settings and faults that a page test can't make."""
import contextlib
import functools
import http.server
import json
import os
import select
import shutil
import subprocess
import tempfile
import threading
import time


class Quiet(http.server.SimpleHTTPRequestHandler):
    def log_message(self, *_):
        pass


class Tab:
    def __init__(self, origin, commands, replies):
        self.origin, self.commands, self.replies = origin, commands, replies
        self.count, self.unread, self.session = 0, b"", None
        target = self.call("Target.createTarget", url="about:blank")["targetId"]
        self.session = self.call("Target.attachToTarget", targetId=target, flatten=True)["sessionId"]
        self.call("Page.enable")
        self.run_on_each_page("localStorage.clear()")

    def call(self, method, **params):
        """Sends a DevTools command, and waits for its result."""
        self.count += 1
        command = {"id": self.count, "method": method, "params": params}
        if self.session and not method.startswith("Browser."):
            command["sessionId"] = self.session
        os.write(self.commands, json.dumps(command).encode() + b"\0")
        while True:
            while b"\0" not in self.unread:
                assert select.select([self.replies], [], [], 120)[0], f"no reply to {method}"
                more = os.read(self.replies, 1 << 20)
                assert more, "Chromium has gone"
                self.unread += more
            message, self.unread = self.unread.split(b"\0", 1)
            reply = json.loads(message)
            if reply.get("id") == self.count:
                assert "error" not in reply, reply
                return reply["result"]

    def run(self, script):
        reply = self.call("Runtime.evaluate", expression=script, returnByValue=True, awaitPromise=True)
        assert "exceptionDetails" not in reply, reply
        return reply["result"].get("value")

    def run_on_each_page(self, script):
        self.call("Page.addScriptToEvaluateOnNewDocument", source=script)

    def wait_for(self, script):
        end = time.monotonic() + 60
        while not self.run(f"Boolean({script})"):
            assert time.monotonic() < end, f"gave up waiting for {script}"
            time.sleep(0.05)

    def resize(self, width, height):
        self.call(
            "Emulation.setDeviceMetricsOverride",
            width=width, height=height, deviceScaleFactor=1, mobile=False,
        )

    def visit(self, address):
        """Opens the page as a fresh browser would."""
        # Chromium can lose a navigation that's asked for while another is under way.
        self.wait_for("document.readyState == 'complete'")
        self.run("window.isOld = true")
        self.call("Page.navigate", url=self.origin + address)
        self.wait_for("!window.isOld && document.querySelector('.bar')")

    def click(self, *labels):
        for label in labels:
            self.run(f"""[...document.querySelectorAll("button")]
                .find(it => (it.ariaLabel ?? it.textContent) == {json.dumps(label)}).click()""")

    def slide(self, letter, steps):
        """The steps are the right block's, and count downward."""
        nudges = ["Slide down" if steps > 0 else "Slide up"] * abs(steps)
        self.click(f"Crack {letter}", *nudges, "Let go")

    def mend(self, slides):
        """Takes a hint for each crack, and slides it by these steps."""
        for steps in slides:
            self.click("Hint")
            self.slide(self.text(".cracks [aria-pressed=true]"), steps)
        self.wait_for("document.querySelector('.epilogue')")

    def text(self, selector):
        return self.run(f"document.querySelector({json.dumps(selector)}).textContent")


@contextlib.contextmanager
def open_tab(*flags):
    program = os.environ.get("CHROME") or os.environ.get("CHROME_PATH") or shutil.which("chromium")
    files = functools.partial(Quiet, directory=os.environ["SITE"])
    server = http.server.ThreadingHTTPServer(("127.0.0.1", 0), files)
    threading.Thread(target=server.serve_forever, daemon=True).start()

    # Chromium reads its commands from descriptor 3, and replies on 4.
    with tempfile.TemporaryDirectory(ignore_cleanup_errors=True) as profile:
        browser = subprocess.Popen(
            ["sh", "-c", 'exec "$@" 3<&0 4>&1 </dev/null >/dev/null 2>&1', "sh", program,
             "--headless", "--no-sandbox", "--remote-debugging-pipe", "--disable-background-networking",
             f"--user-data-dir={profile}", *flags],
            stdin=subprocess.PIPE, stdout=subprocess.PIPE,
        )
        try:
            origin = f"http://127.0.0.1:{server.server_port}"
            yield Tab(origin, browser.stdin.fileno(), browser.stdout.fileno())
        finally:
            browser.terminate()
            browser.wait()
            server.shutdown()
