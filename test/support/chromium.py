"""Serves the built site, and drives it in a Chromium whose canvases are drawn by a GPU process."""
import contextlib
import functools
import http.server
import json
import os
import shutil
import signal
import subprocess
import sys
import tempfile
import threading

FLAGS = """--headless --no-sandbox --remote-debugging-pipe --window-size=800,700 --mute-audio
  --use-gl=angle --use-angle=swiftshader --enable-unsafe-swiftshader --ignore-gpu-blocklist
  --enable-gpu-rasterization --disable-gpu-process-crash-limit""".split()


class QuietFiles(http.server.SimpleHTTPRequestHandler):
    def log_message(self, *_):
        pass


class Tab:
    def __init__(self, process):
        self.process, self.unread, self.count, self.session = process, b"", 0, None
        target = self.call("Target.createTarget", url="about:blank")
        self.session = self.call("Target.attachToTarget", flatten=True, **target)["sessionId"]
        self.call("Page.enable")

    def call(self, method, **params):
        self.count += 1
        message = {"id": self.count, "method": method, "params": params}
        if not method.startswith(("Browser.", "Target.")):
            message["sessionId"] = self.session
        self.process.stdin.write(json.dumps(message).encode() + b"\0")
        self.process.stdin.flush()
        reply = self.read_until(lambda it: it.get("id") == self.count)
        assert "error" not in reply, reply
        return reply["result"]

    def read_until(self, is_wanted):
        while True:
            while b"\0" not in self.unread:
                more = self.process.stdout.read1()
                assert more, "Chromium has gone"
                self.unread += more
            text, self.unread = self.unread.split(b"\0", 1)
            if is_wanted(message := json.loads(text)):
                return message

    def run(self, script):
        """Runs JavaScript in the page, and gives its value once that has come."""
        reply = self.call("Runtime.evaluate", expression=script, awaitPromise=True, returnByValue=True)
        assert "exceptionDetails" not in reply, reply
        return reply["result"].get("value")


@contextlib.contextmanager
def open_site(prelude):
    """Gives a tab with the game in it. `prelude` is JavaScript that runs before the game's."""
    program = os.environ.get("CHROME_PATH") or shutil.which("chromium") or shutil.which("chrome")
    if not program:
        with open(os.environ["SKIP_FILE"], "w") as reason:
            reason.write("This needs Chromium.")
        sys.exit()

    signal.signal(signal.SIGALRM, lambda *_: sys.exit("The page never got there."))
    signal.alarm(300)
    files = functools.partial(QuietFiles, directory=os.environ["SITE"])
    server = http.server.ThreadingHTTPServer(("127.0.0.1", 0), files)
    threading.Thread(target=server.serve_forever, daemon=True).start()
    with tempfile.TemporaryDirectory(ignore_cleanup_errors=True) as profile:
        # Chromium reads its commands from descriptor 3, and answers on 4.
        shell = ["sh", "-c", 'exec "$@" 3<&0 4>&1 </dev/null >/dev/null 2>&1', "sh"]
        command = shell + [program, f"--user-data-dir={profile}"] + FLAGS
        with subprocess.Popen(command, stdin=subprocess.PIPE, stdout=subprocess.PIPE) as process:
            try:
                tab = Tab(process)
                tab.call("Page.addScriptToEvaluateOnNewDocument", source=prelude)
                tab.call("Page.navigate", url=f"http://127.0.0.1:{server.server_port}/")
                tab.read_until(lambda it: it.get("method") == "Page.loadEventFired")
                yield tab
            finally:
                process.terminate()
