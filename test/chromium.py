"""Plays the built site in a whole Chromium, for what a page test's tab doesn't have."""
import contextlib
import functools
import http.server
import json
import os
import select
import shutil
import subprocess
import tempfile
import threading
import time

PATIENCE_SECONDS = 30


class QuietHandler(http.server.SimpleHTTPRequestHandler):
    def log_message(self, *_):
        pass


class Refused(Exception):
    """Chromium turned down a call, as it does between one page and the next."""


class Browser:
    """Speaks the DevTools protocol, which has a zero byte after each message."""

    def __init__(self, process, port):
        self.process, self.port = process, port
        self.last_id, self.unread = 0, b""

    def call(self, method, session=None, **params):
        self.last_id += 1
        message = {"id": self.last_id, "method": method, "params": params}
        if session:
            message["sessionId"] = session
        self.process.stdin.write(json.dumps(message).encode() + b"\0")
        while (reply := self.receive()).get("id") != self.last_id:
            pass
        if "error" in reply:
            raise Refused(f"{method}: {reply['error']}")
        return reply["result"]

    def receive(self):
        while b"\0" not in self.unread:
            is_ready = select.select([self.process.stdout], [], [], PATIENCE_SECONDS)[0]
            chunk = self.process.stdout.read(1 << 16) if is_ready else b""
            assert chunk, "Chromium has stopped answering"
            self.unread += chunk
        message, self.unread = self.unread.split(b"\0", 1)
        return json.loads(message)


class Tab:
    def __init__(self, browser):
        self.browser = browser
        target = browser.call("Target.createTarget", url="about:blank")["targetId"]
        self.session = browser.call("Target.attachToTarget", targetId=target, flatten=True)["sessionId"]
        self.open_game()

    def call(self, method, **params):
        return self.browser.call(method, self.session, **params)

    def run(self, script):
        reply = self.call("Runtime.evaluate", expression=script, returnByValue=True, awaitPromise=True)
        assert "exceptionDetails" not in reply, reply
        return reply["result"].get("value")

    def wait_until(self, condition):
        deadline = time.monotonic() + PATIENCE_SECONDS
        while time.monotonic() < deadline:
            with contextlib.suppress(Refused):
                if self.run(f"Boolean({condition})"):
                    return
            time.sleep(0.05)
        raise AssertionError(f"this never came true: {condition}")

    def wait_for_a_frame(self):
        self.run("new Promise(done => requestAnimationFrame(() => requestAnimationFrame(done)))")

    def open_game(self):
        self.call("Page.navigate", url=f"http://127.0.0.1:{self.browser.port}/")
        self.wait_until("document.querySelector('.coach')")

    def reload(self):
        self.run("window.isStale = true")
        self.call("Page.reload")
        self.wait_until("!window.isStale && document.querySelector('.coach')")

    def texts(self, selector):
        matches = f"[...document.querySelectorAll({json.dumps(selector)})]"
        return self.run(f"{matches}.map(it => it.textContent.trim())")

    def click(self, selector):
        self.run(f"document.querySelector({json.dumps(selector)}).click()")
        self.wait_for_a_frame()

    def start_season(self):
        self.click("[aria-label=Diggings]")
        self.click(".season button")

    def toss(self):
        self.click("#go")
        self.wait_until("!document.querySelector('#go').textContent.includes('In the air')")

    def bust_and_move_on(self):
        self.run("""for (const slider of document.querySelectorAll('input')) {
          slider.value = slider.max
          slider.dispatchEvent(new Event('input', { bubbles: true }))
        }""")
        self.toss()
        self.click("#go")


def expect(found, wanted):
    assert found == wanted, f"found {found}, and wanted {wanted}"


@contextlib.contextmanager
def open_game(*flags):
    """Gives a tab of a new browser, which has nothing saved."""
    program = os.environ.get("CHROME") or os.environ.get("CHROME_PATH") or shutil.which("chromium")
    assert program, "this needs Chromium, on PATH or in CHROME_PATH"
    handler = functools.partial(QuietHandler, directory=os.environ["SITE"])
    with (
        http.server.ThreadingHTTPServer(("127.0.0.1", 0), handler) as server,
        tempfile.TemporaryDirectory(ignore_cleanup_errors=True) as profile,
    ):
        threading.Thread(target=server.serve_forever, daemon=True).start()

        # Chromium reads its calls from descriptor 3, and answers on 4.
        process = subprocess.Popen(
            ["sh", "-c", 'exec "$@" 3<&0 4>&1 </dev/null >/dev/null 2>&1', "sh", program,
             "--headless", "--no-sandbox", "--remote-debugging-pipe", "--window-size=1000,800",
             "--disable-background-networking", f"--user-data-dir={profile}", *flags],
            stdin=subprocess.PIPE, stdout=subprocess.PIPE, bufsize=0,
        )
        try:
            yield Tab(Browser(process, server.server_port))
        finally:
            process.terminate()
            process.wait()
            server.shutdown()
