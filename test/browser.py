"""Opens the built server's page in Chromium, for the scripts beside this file."""
import contextlib
import itertools
import json
import os
import shutil
import signal
import subprocess
import sys
import tempfile
import time

import server

names = [os.environ.get("CHROME"), os.environ.get("CHROME_PATH"), "chromium", "chromium-browser", "google-chrome"]
CHROMIUM = next((name for name in names if name and shutil.which(name)), None)


class Tab:
    """Speaks the DevTools protocol over Chromium's pipe."""

    def __init__(self, chromium):
        self.chromium, self.ids, self.session = chromium, itertools.count(1), {}
        target = self.send("Target.createTarget", url="about:blank")
        self.session = self.send("Target.attachToTarget", flatten=True, **target)
        self.send("Page.enable")

    def send(self, method, **params):
        request = {"id": next(self.ids), "method": method, "params": params} | self.session
        self.chromium.stdin.write(json.dumps(request).encode() + b"\0")
        self.chromium.stdin.flush()
        return self.receive(lambda message: message.get("id") == request["id"])["result"]

    def receive(self, is_wanted):
        while True:
            text = b"".join(iter(lambda: self.chromium.stdout.read(1) or sys.exit("Chromium ended"), b"\0"))
            if is_wanted(message := json.loads(text)):
                return message

    def visit(self, path):
        self.send("Page.navigate", url=server.URL + path)
        while not self.run(f"location.href === {json.dumps(server.URL + path)}"):
            time.sleep(0.1)

    def run(self, expression):
        reply = self.send("Runtime.evaluate", expression=expression, awaitPromise=True, returnByValue=True)
        assert "exceptionDetails" not in reply, reply
        return reply["result"].get("value")

    def call(self, route, **arguments):
        options = {"method": "POST", "headers": {"content-type": "application/json"}, "body": json.dumps(arguments)}
        return self.run(f"fetch('/_calls/{route}', {json.dumps(options)}).then(reply => reply.json())")


@contextlib.contextmanager
def directors_tab(seconds, log=subprocess.DEVNULL):
    """Gives a tab in which the first director is signed in. The server prints its mail to `log`."""
    if not CHROMIUM:
        with open(os.environ["SKIP_FILE"], "w") as reason:
            reason.write("Chromium wasn't found")
        sys.exit()

    signal.signal(signal.SIGALRM, lambda *_: sys.exit(f"the page didn't finish in {seconds} seconds"))
    signal.alarm(seconds)
    with server.running(log), tempfile.TemporaryDirectory(ignore_cleanup_errors=True) as profile:
        # Its pipe is descriptors 3 and 4. It only opens our own page, and its sandbox won't run as root.
        flags = ["--headless", "--no-sandbox", "--no-proxy-server", "--disable-background-networking"]
        flags += ["--remote-debugging-pipe", f"--user-data-dir={profile}"]
        command = ["sh", "-c", 'exec "$@" 3<&0 4>&1 >/dev/null 2>&1', "sh", CHROMIUM, *flags]
        chromium = subprocess.Popen(command, stdin=subprocess.PIPE, stdout=subprocess.PIPE)
        try:
            tab = Tab(chromium)
            tab.visit("/")
            tab.call("account/sign_in", **server.DIRECTOR)
            yield tab
        finally:
            chromium.terminate()
            chromium.wait()
