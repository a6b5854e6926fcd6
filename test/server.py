"""Starts the built server and calls it, for the scripts beside this file."""
import contextlib
import http.cookiejar
import json
import os
import subprocess
import tempfile
import time
import urllib.request

URL = os.environ["URL"]
DIRECTOR = {"email": "director@example.com", "password": "a-long-password"}


class Client:
    """Calls the server as the page would, and keeps its own session."""

    def __init__(self):
        cookies = urllib.request.HTTPCookieProcessor(http.cookiejar.CookieJar())
        self.opener = urllib.request.build_opener(urllib.request.ProxyHandler({}), cookies)

    def call(self, route, **arguments):
        headers = {"content-type": "application/json", "origin": URL}
        request = urllib.request.Request(f"{URL}/_calls/{route}", json.dumps(arguments).encode(), headers)
        with self.opener.open(request, timeout=30) as reply:
            return json.loads(reply.read() or "null")


def wait_until_up():
    opener = Client().opener
    for _ in range(300):
        try:
            return opener.open(f"{URL}/healthz", timeout=5).close()
        except OSError:
            time.sleep(0.1)
    raise SystemExit("the server didn't start")


@contextlib.contextmanager
def running(log=subprocess.DEVNULL):
    """Runs the server on an empty book, with DIRECTOR as its director. It prints its mail to `log`."""
    with tempfile.TemporaryDirectory() as data:
        settings = {"DATA": data, "ADMIN_EMAIL": DIRECTOR["email"], "ADMIN_PASSWORD": DIRECTOR["password"], "SMTP": "log"}
        process = subprocess.Popen([os.environ["PROGRAM"]], env=os.environ | settings, stderr=log)
        try:
            wait_until_up()
            yield
        finally:
            process.terminate()
            process.wait()
