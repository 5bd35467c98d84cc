"""Serves the built site on the loopback address, and drives Chromium by its DevTools pipe."""
import contextlib
import functools
import http.server
import json
import os
import shutil
import subprocess
import tempfile
import threading
import time


class Tab:
    def __init__(self, process, origin):
        self.process, self.origin = process, origin
        self.unread, self.last_id, self.session = b"", 0, {}
        target = self.call("Target.createTarget", url="about:blank")
        self.session = self.call("Target.attachToTarget", flatten=True, **target)
        self.call("Page.enable")

    def call(self, method, **params):
        self.last_id += 1
        request = {"id": self.last_id, "method": method, "params": params, **self.session}
        self.process.stdin.write(json.dumps(request).encode() + b"\0")
        while True:
            while b"\0" not in self.unread:
                more = self.process.stdout.read(65536)
                assert more, "Chromium has stopped"
                self.unread += more
            text, self.unread = self.unread.split(b"\0", 1)
            reply = json.loads(text)
            if reply.get("id") == self.last_id:
                assert "result" in reply, reply
                return reply["result"]

    def evaluate(self, code):
        reply = self.call("Runtime.evaluate", expression=code, returnByValue=True, awaitPromise=True)
        assert "exceptionDetails" not in reply, reply
        return reply["result"].get("value")

    def wait_until(self, condition):
        deadline = time.monotonic() + 60
        while not self.evaluate(f"Boolean({condition})"):
            assert time.monotonic() < deadline, f"never true: {condition}"
            time.sleep(0.05)

    def middle_of(self, selector):
        box = self.evaluate(f"document.querySelector('{selector}').getBoundingClientRect().toJSON()")
        return {"x": box["x"] + box["width"] / 2, "y": box["y"] + box["height"] / 2}

    def visit(self, address):
        self.evaluate("window.isOldPage = true")
        self.call("Page.navigate", url=self.origin + address)
        self.wait_until("!window.isOldPage && document.querySelector('main')")


class QuietHandler(http.server.SimpleHTTPRequestHandler):
    def log_message(self, *_):
        pass


def find_chromium():
    names = [os.environ.get("CHROME"), os.environ.get("CHROME_PATH"), "chromium", "google-chrome"]
    found = [name for name in names if name and shutil.which(name)]
    assert found, "Put Chromium on PATH, or set CHROME_PATH."
    return found[0]


@contextlib.contextmanager
def open_tab():
    handler = functools.partial(QuietHandler, directory=os.environ["SITE"])
    server = http.server.ThreadingHTTPServer(("127.0.0.1", 0), handler)
    threading.Thread(target=server.serve_forever, daemon=True).start()
    with tempfile.TemporaryDirectory(ignore_cleanup_errors=True) as profile:
        flags = [
            "--headless",
            "--remote-debugging-pipe",
            "--disable-background-networking",
            "--autoplay-policy=document-user-activation-required",
            "--mute-audio",
            "--window-size=1280,900",
            f"--user-data-dir={profile}",
        ]
        if os.environ.get("STET_NO_BROWSER_SANDBOX") == "1":
            flags.append("--no-sandbox")

        # Chromium expects its pipe on descriptors 3 and 4.
        command = ["sh", "-c", 'exec "$@" 3<&0 4>&1 >/dev/null 2>&1', "sh", find_chromium(), *flags]
        process = subprocess.Popen(command, stdin=subprocess.PIPE, stdout=subprocess.PIPE, bufsize=0)
        watchdog = threading.Timer(300, process.kill)
        watchdog.start()
        try:
            yield Tab(process, f"http://127.0.0.1:{server.server_port}")
        finally:
            process.terminate()
            process.communicate()
            watchdog.cancel()
            server.shutdown()
            server.server_close()


def open_shared_tab(test_class):
    """Opens a tab that lasts until the last of a class's tests has ended."""
    stack = contextlib.ExitStack()
    test_class.addClassCleanup(stack.close)
    return stack.enter_context(open_tab())
