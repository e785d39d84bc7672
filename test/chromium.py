"""Drives the built site in Chromium, for the scripts that need what a page test can't set up."""
import contextlib
import functools
import http.server
import json
import os
import shutil
import signal
import subprocess
import sys
import tempfile
import threading
import time

# Each frame counts for a quarter of a second, unless `isHeld` is set, and a short timer runs out
# at once.
HURRY = """{
  const later = setTimeout;
  let now = 0;
  window.isHeld = false;
  window.requestAnimationFrame = draw => later(() => draw(now += isHeld ? 0 : 250));
  window.cancelAnimationFrame = id => clearTimeout(id);
  window.setTimeout = (run, ms, ...rest) => later(run, ms <= 500 ? 0 : ms, ...rest);
}"""


class QuietHandler(http.server.SimpleHTTPRequestHandler):
    def log_message(self, *_):
        pass


@contextlib.contextmanager
def open_browser():
    names = [os.environ.get("CHROME_PATH", ""), "chromium", "chromium-browser", "google-chrome"]
    program = next(filter(None, map(shutil.which, names)), None)
    if not program:
        with open(os.environ["SKIP_FILE"], "w") as reason:
            reason.write("This needs Chromium.")
        sys.exit(0)

    signal.signal(signal.SIGALRM, lambda *_: sys.exit("The script ran out of time."))
    signal.alarm(600)
    handler = functools.partial(QuietHandler, directory=os.environ["SITE"])
    server = http.server.ThreadingHTTPServer(("127.0.0.1", 0), handler)
    threading.Thread(target=server.serve_forever, daemon=True).start()
    with tempfile.TemporaryDirectory(ignore_cleanup_errors=True) as profile:
        # Chromium takes commands on descriptor 3, and answers on 4.
        command = ["sh", "-c", 'exec "$@" 3<&0 4>&1 >/dev/null 2>&1', "sh", program]
        command += ["--headless", "--remote-debugging-pipe", f"--user-data-dir={profile}"]
        command += ["--hide-scrollbars", "--disable-background-timer-throttling"]
        command += ["--no-sandbox"] if os.geteuid() == 0 else []
        with subprocess.Popen(command, stdin=subprocess.PIPE, stdout=subprocess.PIPE) as process:
            try:
                yield Browser(process, f"http://127.0.0.1:{server.server_port}/")
            finally:
                process.terminate()


class Browser:
    def __init__(self, process, address):
        self.process, self.address = process, address
        self.calls, self.unread, self.addresses = 0, b"", {}

    def call(self, method, session=None, **params):
        self.calls += 1
        request = {"id": self.calls, "method": method, "params": params}
        if session:
            request["sessionId"] = session
        self.process.stdin.write(json.dumps(request).encode() + b"\0")
        self.process.stdin.flush()
        while (reply := self.read()).get("id") != self.calls:
            pass
        assert "error" not in reply, (method, reply)
        return reply["result"]

    def read(self):
        while b"\0" not in self.unread:
            self.unread += self.process.stdout.read1() or sys.exit("Chromium has stopped.")
        text, self.unread = self.unread.split(b"\0", 1)
        message = json.loads(text)
        if message.get("method") == "Page.frameNavigated":
            self.addresses[message["sessionId"]] = message["params"]["frame"]["url"]
        return message


class Tab:
    def __init__(self, browser, first_script=""):
        self.browser = browser
        target = browser.call("Target.createTarget", url="about:blank")
        self.session = browser.call("Target.attachToTarget", flatten=True, **target)["sessionId"]
        self.call("Page.enable")
        self.call("Page.addScriptToEvaluateOnNewDocument", source=HURRY + first_script)

    def call(self, method, **params):
        return self.browser.call(method, self.session, **params)

    def run(self, code):
        reply = self.call("Runtime.evaluate", expression=code, returnByValue=True, awaitPromise=True)
        assert "exceptionDetails" not in reply, reply
        return reply["result"].get("value")

    def wait_until(self, code):
        deadline = time.monotonic() + 60
        while not self.run(f"Boolean({code})"):
            assert time.monotonic() < deadline, f"This never came true: {code}"
            time.sleep(0.005)

    def visit(self, query=""):
        self.load("Page.navigate", url=self.browser.address + query)

    def load(self, method, **params):
        # A call that's made before the new page has replaced the old may never be answered.
        self.browser.addresses[self.session] = ""
        self.call(method, **params)
        while not self.browser.addresses[self.session].startswith(self.browser.address):
            self.browser.read()
        self.wait_for(".playbill")

    def wait_for(self, selector):
        self.wait_until(f"document.querySelector({json.dumps(selector)})")

    def texts(self, selector):
        found = f"document.querySelectorAll({json.dumps(selector)})"
        return self.run(f"[...{found}].map(it => it.textContent.trim())")

    def click(self, selector, index=0):
        self.run(f"document.querySelectorAll({json.dumps(selector)})[{index}].click()")
        self.run("new Promise(drawn => setTimeout(() => setTimeout(drawn)))")

    def press(self, label):
        self.click("button", self.texts("button").index(label))
