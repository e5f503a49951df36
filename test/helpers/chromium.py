"""Drives the built site in a Chromium of its own, whose canvases are on a GPU that can be crashed."""
import functools
import http.server
import json
import os
import select
import shutil
import signal
import subprocess
import tempfile
import threading
import time

PATIENCE_SECONDS = 60

PROGRAM = os.environ.get("CHROME_PATH") or os.environ.get("CHROME") or shutil.which("chromium")


class QuietHandler(http.server.SimpleHTTPRequestHandler):
    def log_message(self, *_):
        pass


class Tab:
    """Use it in a `with`, which opens the page on a screen of this size and ends the browser."""

    def __init__(self, width, height):
        self.size = {"width": width, "height": height}
        self.unread, self.last_id, self.session = b"", 0, None

    def __enter__(self):
        handler = functools.partial(QuietHandler, directory=os.environ["SITE"])
        self.server = http.server.ThreadingHTTPServer(("127.0.0.1", 0), handler)
        threading.Thread(target=self.server.serve_forever, daemon=True).start()
        self.profile = tempfile.TemporaryDirectory(ignore_cleanup_errors=True)

        # Chromium takes its commands on descriptor 3 and answers on 4, and quits when those close.
        self.browser = subprocess.Popen(
            [
                "sh", "-c", 'exec "$@" 3<&0 4>&1 </dev/null >/dev/null', "sh", PROGRAM,
                "--headless", "--no-sandbox", "--remote-debugging-pipe",
                "--disable-background-networking", "--use-angle=swiftshader",
                "--ignore-gpu-blocklist", f"--user-data-dir={self.profile.name}",
            ],
            stdin=subprocess.PIPE, stdout=subprocess.PIPE, stderr=subprocess.DEVNULL,
            bufsize=0, start_new_session=True,
        )
        target = self.send("Target.createTarget", url="about:blank")["targetId"]
        self.session = self.send("Target.attachToTarget", targetId=target, flatten=True)["sessionId"]
        self.send("Emulation.setDeviceMetricsOverride", deviceScaleFactor=1, mobile=False, **self.size)
        self.send("Emulation.setFocusEmulationEnabled", enabled=True)
        self.send("Page.navigate", url=f"http://127.0.0.1:{self.server.server_port}/")
        self.wait_until("document.querySelector('.action') != null")
        return self

    def __exit__(self, *_):
        os.killpg(self.browser.pid, signal.SIGKILL)
        self.browser.wait()
        self.server.shutdown()
        self.profile.cleanup()

    def send(self, method, **params):
        self.last_id += 1
        command = {"id": self.last_id, "method": method, "params": params}
        if self.session and not method.startswith("Browser."):
            command["sessionId"] = self.session
        self.browser.stdin.write(json.dumps(command).encode() + b"\0")
        while True:
            reply = self.next_message()
            if reply.get("id") == self.last_id:
                assert "error" not in reply, reply
                return reply["result"]

    def next_message(self):
        while b"\0" not in self.unread:
            assert select.select([self.browser.stdout], [], [], PATIENCE_SECONDS)[0], "Chromium hung"
            piece = self.browser.stdout.read(1 << 16)
            assert piece, "Chromium quit"
            self.unread += piece
        message, self.unread = self.unread.split(b"\0", 1)
        return json.loads(message)

    def ask(self, script):
        reply = self.send("Runtime.evaluate", expression=script, returnByValue=True, awaitPromise=True)
        assert "exceptionDetails" not in reply, reply
        return reply["result"].get("value")

    def wait_until(self, script):
        deadline = time.monotonic() + PATIENCE_SECONDS
        while not self.ask(script):
            assert time.monotonic() < deadline, f"never true: {script}"
            time.sleep(0.1)

    def wait_for_a_frame(self):
        self.ask("new Promise(done => requestAnimationFrame(() => requestAnimationFrame(done)))")

    def click(self, label):
        self.ask(f"""[...document.querySelectorAll("button")]
            .find(it => (it.ariaLabel ?? it.textContent).startsWith({json.dumps(label)})).click()""")
        self.wait_for_a_frame()

    def key(self, way, name):
        self.send("Input.dispatchKeyEvent", type=f"key{way}", key=name, code=name)

    def restart_graphics(self):
        """Returns once the browser has dropped and restored every canvas on the page."""
        self.ask("""
            window.unrestored = new Set(document.querySelectorAll("canvas"))
            for (const it of unrestored) it.addEventListener("contextrestored", () => unrestored.delete(it))
        """)
        self.send("Browser.crashGpuProcess")
        self.wait_until("unrestored.size == 0")
        self.wait_for_a_frame()
