"""Drives a tab of headless Chromium, for what a scene's simulated browser can't show."""
import contextlib
import json
import os
import shutil
import signal
import subprocess
import tempfile
import time


class Tab:
    def __init__(self, commands, replies):
        self.commands, self.replies = commands, replies
        self.unread, self.last_id, self.session = b"", 0, {}
        target = self.send("Target.createTarget", url="about:blank")
        self.session = self.send("Target.attachToTarget", flatten=True, **target)

    def send(self, method, **params):
        self.last_id += 1
        command = {"id": self.last_id, "method": method, "params": params, **self.session}
        self.commands.write(json.dumps(command).encode() + b"\0")
        self.commands.flush()
        while True:
            while b"\0" not in self.unread:
                more = self.replies.read1()
                assert more, "Chromium has gone."
                self.unread += more
            message, self.unread = self.unread.split(b"\0", 1)
            reply = json.loads(message)
            if reply.get("id") == self.last_id:
                assert "error" not in reply, reply
                return reply["result"]

    def evaluate(self, script):
        reply = self.send("Runtime.evaluate", expression=script, awaitPromise=True, returnByValue=True)
        assert "exceptionDetails" not in reply, reply
        return reply["result"].get("value")

    def wait_until(self, condition):
        for _ in range(600):
            if self.evaluate(condition):
                return
            time.sleep(0.1)
        screen = self.evaluate("location.href + ' ' + document.body.innerText")
        raise SystemExit(f"This never became true: {condition}\n{screen}")


@contextlib.contextmanager
def open_tab():
    program = os.environ.get("CHROME") or shutil.which("chromium")
    if not program:
        with open(os.environ["SKIP_FILE"], "w") as reason:
            reason.write("Chromium isn't installed.")
        raise SystemExit(0)

    # Chromium reads its commands from descriptor 3, and replies on 4. Its helpers can write to the
    # profile for a moment after it's killed, so a failure to remove that is ignored.
    with tempfile.TemporaryDirectory(ignore_cleanup_errors=True) as profile:
        flags = ["--headless", "--no-sandbox", "--remote-debugging-pipe", f"--user-data-dir={profile}"]
        browser = subprocess.Popen(
            ["sh", "-c", 'exec "$@" 3<&0 4>&1 </dev/null >/dev/null 2>&1', "sh", program, *flags],
            stdin=subprocess.PIPE,
            stdout=subprocess.PIPE,
            start_new_session=True,
        )
        try:
            yield Tab(browser.stdin, browser.stdout)
        finally:
            os.killpg(browser.pid, signal.SIGKILL)
            browser.wait()
