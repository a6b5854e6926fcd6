#!/usr/bin/env python3
"""Measures the pitch of what the built page plays in Chromium.

src/sound.tests hears each control as far as the Speaker port. This covers the rest of the way.
"""
import itertools
import json
import os
import shutil
import signal
import subprocess
import sys
import tempfile
import time
import urllib.request

URL = os.environ["URL"]
names = [os.environ.get("CHROME"), os.environ.get("CHROME_PATH"), "chromium", "chromium-browser", "google-chrome"]
CHROMIUM = next((name for name in names if name and shutil.which(name)), None)

# The page gets a context that records, in place of one that plays.
RECORDER = """
window.AudioContext = function () { return window.recording = new OfflineAudioContext(1, 88200, 44100) }

// Presses a control, and gives the strongest whole frequency in the fifth of a second after each time.
window.measure = async (label, times) => {
  const find = () => [...document.querySelectorAll("button")].find(it => (it.ariaLabel ?? it.textContent) === label)
  while (!find() || !window.recording) {
    find()?.click()
    await new Promise(done => setTimeout(done, 200))
  }
  const samples = (await recording.startRendering()).getChannelData(0)
  return times.map(time => {
    const part = samples.subarray(time * 44100, time * 44100 + 8820)
    let best = { hertz: 0, strength: 0 }
    for (let hertz = 30; hertz < 2200; hertz++) {
      let x = 0, y = 0
      part.forEach((sample, i) => {
        const angle = 2 * Math.PI * hertz * i / 44100, tapered = sample * Math.sin(Math.PI * i / 8820) ** 2
        x += tapered * Math.cos(angle)
        y += tapered * Math.sin(angle)
      })
      if (Math.hypot(x, y) > best.strength) best = { hertz, strength: Math.hypot(x, y) }
    }
    return best.hertz
  })
}
"""


class Tab:
    """Speaks the DevTools protocol over Chromium's pipe."""

    def __init__(self, chromium):
        self.chromium, self.ids, self.session = chromium, itertools.count(1), {}
        target = self.send("Target.createTarget", url="about:blank")
        self.session = self.send("Target.attachToTarget", flatten=True, **target)
        self.send("Page.enable")
        self.send("Page.addScriptToEvaluateOnNewDocument", source=RECORDER)

    def send(self, method, **params):
        request = {"id": next(self.ids), "method": method, "params": params} | self.session
        self.chromium.stdin.write(json.dumps(request).encode() + b"\0")
        self.chromium.stdin.flush()
        return self.receive(lambda message: message.get("id") == request["id"])["result"]

    def receive(self, is_wanted):
        while True:
            text = b"".join(iter(lambda: self.chromium.stdout.read(1) or sys.exit("Chromium ended"), b"\0"))
            if is_wanted(message := json.loads(text)):
                return message

    def visit(self, path):
        self.send("Page.navigate", url=URL + path)
        while not self.run(f"location.href === {json.dumps(URL + path)}"):
            time.sleep(0.1)

    def run(self, expression):
        reply = self.send("Runtime.evaluate", expression=expression, awaitPromise=True, returnByValue=True)
        assert "exceptionDetails" not in reply, reply
        return reply["result"].get("value")

    def call(self, route, **arguments):
        options = {"method": "POST", "headers": {"content-type": "application/json"}, "body": json.dumps(arguments)}
        return self.run(f"fetch('/_calls/{route}', {json.dumps(options)}).then(reply => reply.json())")

    def hear(self, path, label, times):
        self.visit(path)
        return self.run(f"measure({json.dumps(label)}, {times})")


def wait_for_server():
    direct = urllib.request.build_opener(urllib.request.ProxyHandler({}))
    for _ in range(300):
        try:
            return direct.open(f"{URL}/healthz", timeout=5).close()
        except OSError:
            time.sleep(0.1)
    raise SystemExit("the server didn't start")


def check(tab):
    tab.visit("/")
    tab.call("account/sign_in", email="director@example.com", password="a-long-password")
    soprano = {"id": 1, "name": "Soprano", "range": {"low": 62, "high": 79}}
    song = tab.call("songs/add", written={"title": "Shenandoah", "written_key": "d_major", "parts": [soprano]})
    for path, label, times, expected in [
        (f"/songs/{song}?shift=-2", "Hear the lowest and highest notes of Soprano", [0.1, 0.8], [261.63, 698.46]),
        (f"/songs/{song}?shift=-3", "Give the pitch", [0.1], [493.88]),
        ("/voice", "Play A4", [0.1], [440]),
    ]:
        heard = tab.hear(path, label, times)
        print(f"{label}: {heard} Hz")
        assert all(abs(a - b) < 1 for a, b in zip(heard, expected)), f"expected {expected}"


if not CHROMIUM:
    with open(os.environ["SKIP_FILE"], "w") as reason:
        reason.write("Chromium wasn't found")
    sys.exit()

signal.signal(signal.SIGALRM, lambda *_: sys.exit("the page made no sound in two minutes"))
signal.alarm(120)
with tempfile.TemporaryDirectory() as data, tempfile.TemporaryDirectory(ignore_cleanup_errors=True) as profile:
    settings = {"DATA": data, "ADMIN_EMAIL": "director@example.com", "ADMIN_PASSWORD": "a-long-password"}
    server = subprocess.Popen([os.environ["PROGRAM"]], env=os.environ | settings, stderr=subprocess.DEVNULL)
    # Its pipe is descriptors 3 and 4. It only opens our own page, and its sandbox won't run as root.
    flags = ["--headless", "--no-sandbox", "--no-proxy-server", "--disable-background-networking"]
    flags += ["--remote-debugging-pipe", f"--user-data-dir={profile}"]
    command = ["sh", "-c", 'exec "$@" 3<&0 4>&1 >/dev/null 2>&1', "sh", CHROMIUM, *flags]
    chromium = subprocess.Popen(command, stdin=subprocess.PIPE, stdout=subprocess.PIPE)
    try:
        wait_for_server()
        check(Tab(chromium))
    finally:
        for process in chromium, server:
            process.terminate()
            process.wait()
