"""Serves the built site to a real Chromium. Stet's own tests can't make a screen's code come late."""
import contextlib
import http.server
import json
import os
import pathlib
import shutil
import socket
import subprocess
import tempfile
import threading
import time


class Host(http.server.ThreadingHTTPServer):
    """Holds back any file that has the text `held` in it, until `released` is set."""

    def __init__(self, site, held=None):
        super().__init__(("127.0.0.1", 0), Reply)
        self.site, self.held, self.released = pathlib.Path(site), held, threading.Event()
        self.url = f"http://127.0.0.1:{self.server_port}"
        threading.Thread(target=self.serve_forever, daemon=True).start()


class Reply(http.server.BaseHTTPRequestHandler):
    def do_GET(self):
        is_asset = self.path.startswith("/assets/")
        body = (self.server.site / (self.path[1:] if is_asset else "index.html")).read_bytes()
        if self.server.held and self.server.held.encode() in body:
            self.server.released.wait(120)
        with contextlib.suppress(ConnectionError):
            self.send_response(200)
            self.send_header("Content-Type", "text/javascript" if is_asset else "text/html")
            self.end_headers()
            self.wfile.write(body)

    def log_message(self, *_):
        pass


@contextlib.contextmanager
def fresh_tab():
    """The one tab of a browser that has never seen the page."""
    names = [os.environ.get("CHROME_PATH"), os.environ.get("CHROME"), "chromium", "google-chrome"]
    program = next(name for name in names if name and shutil.which(name))
    ours, theirs = socket.socketpair()
    ours.settimeout(120)
    with tempfile.TemporaryDirectory(ignore_cleanup_errors=True) as profile, ours:
        flags = ["--headless", "--no-sandbox", "--remote-debugging-pipe", "--window-size=1280,900"]

        # Chromium reads its commands from descriptor 3, and answers on 4.
        browser = subprocess.Popen(
            ["sh", "-c", 'exec "$@" 3<&0 4<&0', "sh", program, *flags, f"--user-data-dir={profile}"],
            stdin=theirs,
            stderr=subprocess.DEVNULL,
        )
        theirs.close()
        try:
            yield Tab(ours)
        finally:
            browser.terminate()
            browser.wait()


class Tab:
    def __init__(self, pipe):
        self.pipe, self.unread, self.count, self.session = pipe, b"", 0, {}
        target = self.send("Target.createTarget", url="about:blank")
        self.session = self.send("Target.attachToTarget", flatten=True, **target)

    def send(self, method, **params):
        self.count += 1
        command = {"id": self.count, "method": method, "params": params, **self.session}
        self.pipe.sendall(json.dumps(command).encode() + b"\0")
        while True:
            while b"\0" not in self.unread:
                more = self.pipe.recv(1 << 16)
                assert more, "Chromium has gone"
                self.unread += more
            text, self.unread = self.unread.split(b"\0", 1)
            answer = json.loads(text)
            if answer.get("id") == self.count:
                assert "result" in answer, answer
                return answer["result"]

    def run(self, script):
        return self.send("Runtime.evaluate", expression=script, returnByValue=True)["result"].get("value")

    def texts(self, selector):
        return self.run(
            f"[...document.querySelectorAll({json.dumps(selector)})]"
            ".map(one => one.textContent.replace(/\\s+/g, ' ').trim())"
        ) or []

    def wait_for(self, selector):
        deadline = time.monotonic() + 90
        while not self.texts(selector):
            assert time.monotonic() < deadline, f"no {selector} in {self.texts('main')}"
            time.sleep(0.05)
        return self.texts(selector)

    def press(self, spot):
        for kind in ["mousePressed", "mouseReleased"]:
            self.send("Input.dispatchMouseEvent", type=kind, button="left", clickCount=1, **spot)

    def click(self, selector):
        """Presses the middle of the first match, and returns that spot."""
        self.wait_for(selector)
        spot = self.run(
            f"{{ const one = document.querySelector({json.dumps(selector)});"
            " one.scrollIntoView({ block: 'nearest' }); const box = one.getBoundingClientRect();"
            " ({ x: box.x + box.width / 2, y: box.y + box.height / 2 }) }"
        )
        self.press(spot)
        return spot
