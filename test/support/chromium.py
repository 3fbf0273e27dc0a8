"""Opens the built site in Chromium, and drives it by the DevTools protocol."""
import contextlib
import functools
import http.server
import json
import os
import shutil
import signal
import socket
import subprocess
import tempfile
import threading

NAMES = ["chromium", "chromium-browser", "google-chrome", "chrome-headless-shell"]
PATIENCE_SECONDS = 120


class QuietFiles(http.server.SimpleHTTPRequestHandler):
    def log_message(self, *_):
        pass


class Tab:
    def __init__(self, channel):
        self.channel, self.unread, self.calls, self.session = channel, b"", 0, {}
        target = self.call("Target.createTarget", url="about:blank")
        self.session = self.call("Target.attachToTarget", flatten=True, **target)

    def call(self, method, **params):
        self.calls += 1
        request = {"id": self.calls, "method": method, "params": params, **self.session}
        self.channel.sendall(json.dumps(request).encode() + b"\0")
        reply = self.receive(lambda message: message.get("id") == self.calls)
        assert "error" not in reply, reply
        return reply["result"]

    def receive(self, is_wanted):
        while True:
            while b"\0" not in self.unread:
                more = self.channel.recv(65536)
                assert more, "Chromium has stopped."
                self.unread += more
            text, self.unread = self.unread.split(b"\0", 1)
            if is_wanted(message := json.loads(text)):
                return message

    def evaluate(self, code):
        reply = self.call("Runtime.evaluate", expression=code, awaitPromise=True, returnByValue=True)
        assert "exceptionDetails" not in reply, reply
        return reply["result"].get("value")

    def press(self, keys):
        """Presses each of the keys, which have spaces between them."""
        for key in keys.split():
            for stroke in ["keyDown", "keyUp"]:
                self.call("Input.dispatchKeyEvent", type=stroke, key=key)
            self.evaluate("new Promise(requestAnimationFrame)")


@contextlib.contextmanager
def open_site(first_script):
    """Gives a tab on the site that SITE names. `first_script` runs before the page's own."""
    program = next(filter(None, map(shutil.which, NAMES)), None)
    assert program, "Chromium isn't on the PATH."
    files = functools.partial(QuietFiles, directory=os.environ["SITE"])
    server = http.server.ThreadingHTTPServer(("127.0.0.1", 0), files)
    threading.Thread(target=server.serve_forever, daemon=True).start()
    ours, theirs = socket.socketpair()
    ours.settimeout(PATIENCE_SECONDS)
    with tempfile.TemporaryDirectory(ignore_cleanup_errors=True) as profile:
        flags = ["--headless", "--mute-audio", "--disable-background-networking"]
        flags += ["--remote-debugging-pipe", f"--user-data-dir={profile}"]
        if os.environ.get("STET_NO_BROWSER_SANDBOX") == "1":
            flags.append("--no-sandbox")

        # Chromium reads requests from descriptor 3, and replies on 4.
        browser = subprocess.Popen(
            ["sh", "-c", 'exec "$@" 3<&0 4<&0 </dev/null', "sh", program, *flags],
            env={**os.environ, "TMPDIR": profile},
            stdin=theirs,
            stderr=subprocess.DEVNULL,
            start_new_session=True,
        )
        theirs.close()
        try:
            tab = Tab(ours)
            tab.call("Page.enable")

            # The page's policy would refuse the recorder's worklet.
            tab.call("Page.setBypassCSP", enabled=True)
            tab.call("Page.addScriptToEvaluateOnNewDocument", source=first_script)
            tab.call("Page.navigate", url=f"http://127.0.0.1:{server.server_port}/")
            tab.evaluate("""(async () => {
                while (document.activeElement?.id != "plan") await new Promise(requestAnimationFrame)
            })()""")
            yield tab
        finally:
            os.killpg(browser.pid, signal.SIGKILL)
            browser.wait()
