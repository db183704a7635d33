"""Drives one tab of a real Chromium, with its usual settings, over the DevTools pipe."""
import json
import os
import shutil
import subprocess
import tempfile
import time

PATIENCE_SECONDS = 30


def find():
    given = os.environ.get("CHROME") or os.environ.get("CHROME_PATH")
    return given or shutil.which("chromium") or shutil.which("google-chrome")


class Chromium:
    def __enter__(self):
        self.profile = tempfile.mkdtemp()
        self.call_count, self.unread, self.session = 0, b"", None
        flags = ["--headless", "--remote-debugging-pipe", f"--user-data-dir={self.profile}"]
        if os.geteuid() == 0:
            flags.append("--no-sandbox")  # Chromium won't start as root without this.

        # Chromium reads calls from descriptor 3, and answers on 4.
        self.process = subprocess.Popen(
            ["sh", "-c", 'exec "$@" 3<&0 4>&1 </dev/null >/dev/null 2>&1', "sh", find(), *flags],
            stdin=subprocess.PIPE,
            stdout=subprocess.PIPE,
            bufsize=0,
        )
        return self

    def __exit__(self, *_):
        self.process.terminate()
        self.process.wait()
        shutil.rmtree(self.profile, ignore_errors=True)

    def open_tab(self):
        self.session = None
        target = self.call("Target.createTarget", url="about:blank")["targetId"]
        self.session = self.call("Target.attachToTarget", targetId=target, flatten=True)["sessionId"]

    def call(self, method, **params):
        self.call_count += 1
        message = {"id": self.call_count, "method": method, "params": params}
        if self.session:
            message["sessionId"] = self.session
        self.process.stdin.write(json.dumps(message).encode() + b"\0")
        while True:
            while b"\0" not in self.unread:
                more = self.process.stdout.read(1 << 16)
                if not more:
                    raise EOFError("Chromium has stopped")
                self.unread += more
            text, self.unread = self.unread.split(b"\0", 1)
            answer = json.loads(text)
            if answer.get("id") == self.call_count:
                if "error" in answer:
                    raise RuntimeError(f"{method}: {answer['error']}")
                return answer["result"]

    def evaluate(self, expression):
        return self.call("Runtime.evaluate", expression=expression)["result"].get("value")

    def run_in_each_page(self, source):
        self.call("Page.enable")
        self.call("Page.addScriptToEvaluateOnNewDocument", source=source)

    def expect(self, expression, wanted):
        """Waits for an expression to have a value. It has none while the page is being replaced."""
        deadline = time.monotonic() + PATIENCE_SECONDS
        while True:
            try:
                found = self.evaluate(expression)
            except RuntimeError as error:
                found = error
            if found == wanted:
                return
            assert time.monotonic() < deadline, f"{expression} is {found!r}, and not {wanted!r}"
            time.sleep(0.05)

    def leave(self, method, **params):
        """Makes a call that leaves the page, and waits until another has loaded or come back."""
        self.evaluate("window.isLeaving = true; onpagehide = () => { isLeaving = false }")
        self.call(method, **params)
        self.expect("!window.isLeaving && document.readyState", "complete")

    def visit(self, address):
        self.leave("Page.navigate", url=address)

    def reload(self):
        self.leave("Page.reload")

    def go(self, *steps):
        """Presses Back for each -1, and Forward for each 1."""
        for step in steps:
            history = self.call("Page.getNavigationHistory")
            entry = history["entries"][history["currentIndex"] + step]
            self.leave("Page.navigateToHistoryEntry", entryId=entry["id"])

    def press(self, *keys):
        for key in keys:
            for kind in ["keyDown", "keyUp"]:
                self.call("Input.dispatchKeyEvent", type=kind, key=key)

    def click(self, *labels):
        for label in labels:
            button = f"""[...document.querySelectorAll("button:enabled")].findLast(
                button => (button.ariaLabel ?? button.textContent).trim() == {json.dumps(label)})"""
            self.expect(f"{button} != null", True)
            self.evaluate(f"{button}.click()")
