#!/usr/bin/env python3
"""Fills the built server with a far larger book than a group has, and reads it back."""
import http.cookiejar
import json
import os
import subprocess
import tempfile
import time
import urllib.request

SONGS, PARTS, SINGERS = 200, 24, 30
URL = os.environ["URL"]
browser = urllib.request.build_opener(
    urllib.request.ProxyHandler({}),
    urllib.request.HTTPCookieProcessor(http.cookiejar.CookieJar()),
)


def call(route, **arguments):
    headers = {"content-type": "application/json", "origin": URL}
    request = urllib.request.Request(f"{URL}/_calls/{route}", json.dumps(arguments).encode(), headers)
    with browser.open(request, timeout=30) as reply:
        return json.loads(reply.read() or "null")


def wait_for_server():
    for _ in range(300):
        try:
            return browser.open(f"{URL}/healthz", timeout=5).close()
        except OSError:
            time.sleep(0.1)
    raise SystemExit("the server didn't start")


def add_cast_song(title, singers):
    parts = [{"id": i, "name": f"Part {i}", "range": {"low": 60, "high": 72}} for i in range(PARTS)]
    song_id = call("songs/add", written={"title": title, "remarks": "la" * 1000, "parts": parts})
    moves = [{"singer": singer, "to": i % PARTS} for i, singer in enumerate(singers)]
    seen = call("book/song", id=song_id)["sections"]
    call("casting/recast", id=song_id, seen=seen, idea={"moves": moves, "status": "needs_ranges", "shift": 0})


def fill_and_read():
    call("account/sign_in", email="director@example.com", password="a-long-password")
    for i in range(SINGERS):
        call("people/invite", name=f"Singer {i}", email=f"singer{i}@example.com", role="singer")
    singers = [member["singer"] for member in call("roster/everyone")["singing"]]
    for i in range(SONGS):
        add_cast_song(f"Song {i}", singers)

    started = time.monotonic()
    entries = call("book/contents")
    print(f"read {len(entries)} songs in {time.monotonic() - started:.3f} s")
    assert len(entries) == SONGS
    assert all(it["status"] == "needs_ranges" and len(it["holdups"]) == SINGERS for it in entries)


with tempfile.TemporaryDirectory() as data:
    settings = {"DATA": data, "ADMIN_EMAIL": "director@example.com", "ADMIN_PASSWORD": "a-long-password", "SMTP": "log"}
    server = subprocess.Popen([os.environ["PROGRAM"]], env=os.environ | settings, stderr=subprocess.DEVNULL)
    try:
        wait_for_server()
        fill_and_read()
    finally:
        server.terminate()
        server.wait()
