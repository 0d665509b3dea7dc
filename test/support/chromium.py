"""Shows the built site in a Chromium that can be killed, and opened again on the same profile."""
import functools
import http.server
import json
import os
import select
import signal
import subprocess
import tempfile
import threading
import time
from pathlib import Path

PROGRAM = os.environ.get("CHROME") or os.environ.get("CHROME_PATH") or "chromium"
PATIENCE = 30  # Seconds.


class SiteFiles(http.server.SimpleHTTPRequestHandler):
    def log_message(self, *_):
        pass


class Browser:
    def __enter__(self):
        files = functools.partial(SiteFiles, directory=os.environ["SITE"])
        self.server = http.server.ThreadingHTTPServer(("127.0.0.1", 0), files)
        threading.Thread(target=self.server.serve_forever, daemon=True).start()
        self.profile = tempfile.TemporaryDirectory(ignore_cleanup_errors=True)
        self.process = None
        return self

    def __exit__(self, *_):
        if self.process and self.process.poll() is None:
            self.kill()
        self.server.shutdown()
        self.profile.cleanup()

    def start(self, address="/"):
        # Chromium takes DevTools calls on descriptor 3, and answers on 4.
        self.process = subprocess.Popen(
            ["sh", "-c", 'exec "$@" 3<&0 4>&1 </dev/null >/dev/null 2>&1', "sh", PROGRAM,
             "--headless", "--no-sandbox", "--no-first-run", "--disable-background-networking",
             "--remote-debugging-pipe", f"--user-data-dir={self.profile.name}"],
            stdin=subprocess.PIPE, stdout=subprocess.PIPE, bufsize=0, start_new_session=True)
        self.calls, self.received, self.session = 0, b"", {}
        tab = self.call("Target.createTarget", url="about:blank")
        self.session = self.call("Target.attachToTarget", flatten=True, **tab)
        self.visit(address)

    def kill(self):
        os.killpg(self.process.pid, signal.SIGKILL)
        self.process.wait()

    def quit(self):
        """Closes the browser as a person would, which puts all of its storage on the disk."""
        self.session = {}
        self.call("Browser.close")
        self.process.wait(PATIENCE)

    def call(self, method, **params):
        self.calls += 1
        request = {"id": self.calls, "method": method, "params": params, **self.session}
        self.process.stdin.write(json.dumps(request).encode() + b"\0")
        while True:
            while b"\0" not in self.received:
                is_ready = select.select([self.process.stdout], [], [], PATIENCE)[0]
                more = is_ready and self.process.stdout.read(1 << 20)
                assert more, f"{PROGRAM} didn't answer {method}"
                self.received += more
            message, self.received = self.received.split(b"\0", 1)
            reply = json.loads(message)
            if reply.get("id") == self.calls:
                assert "result" in reply, reply
                return reply["result"]

    def evaluate(self, script):
        answer = self.call(
            "Runtime.evaluate", expression=script, awaitPromise=True, returnByValue=True)
        assert "exceptionDetails" not in answer, answer
        return answer["result"].get("value")

    def expect(self, script, wanted):
        deadline = time.monotonic() + PATIENCE
        while (found := self.evaluate(script)) != wanted:
            assert time.monotonic() < deadline, f"expected {wanted}, but got {found} from {script}"
            time.sleep(0.05)

    def visit(self, address):
        self.call("Page.navigate", url=f"http://127.0.0.1:{self.server.server_port}{address}")
        self.expect("document.readyState", "complete")

    def open_school(self, school):
        """Opens the school, provided that the page hasn't saved one of its own in this profile."""
        self.evaluate(f"localStorage.setItem('mariachi-school', {json.dumps(json.dumps(school))})")
        self.visit("/")

    def expect_texts(self, selector, wanted):
        matches = f"[...document.querySelectorAll({json.dumps(selector)})]"
        self.expect(f"{matches}.map(it => it.textContent)", wanted)

    def click(self, label):
        button = f"""[...document.querySelectorAll("button:enabled, [role=button]")]
            .find(it => (it.ariaLabel ?? it.textContent) == {json.dumps(label)})"""
        self.expect(f"{button} != undefined", True)
        self.evaluate(f"{button}.click()")

    def download(self, label):
        """Clicks the button, and gives the text of the file that it offers."""
        with tempfile.TemporaryDirectory() as folder:
            self.call("Page.setDownloadBehavior", behavior="allow", downloadPath=folder)
            self.click(label)
            deadline = time.monotonic() + PATIENCE
            while not (files := [it for it in Path(folder).glob("*.json") if it.stat().st_size]):
                assert time.monotonic() < deadline, f"{label} gave no file"
                time.sleep(0.05)
            return files[0].read_bytes().decode()
