#!/usr/bin/env python3
"""Times proposals for 60 singers and 24 parts on the built page in Chromium, applies them,
chooses a key for each, and rewrites the song."""
import json
import random
import re
import tempfile
import time

import browser
import server

SINGERS, PARTS, LIMIT = 60, 24, 2.0

# Presses a button, and gives the seconds until `selector` has been drawn.
PRESS = """async (label, selector) => {
  const find = () => [...document.querySelectorAll("button")].find(it => it.textContent === label)
  const frame = () => new Promise(done => requestAnimationFrame(() => setTimeout(done)))
  while (!find()) await frame()
  // The server draws the first screen, and a script's click does nothing until the page takes over.
  for (;;) {
    const started = performance.now()
    find()?.click()
    for (let frames = 0; frames < 60; frames++) {
      await frame()
      if (document.querySelector(selector)) return (performance.now() - started) / 1000
    }
  }
}"""
SHOWN_CAST = """[...document.querySelectorAll(".parts ul")]
  .map(part => [...part.children].map(it => it.textContent.match(/Singer \\d+/)[0]).sort())"""


class Singer(server.Client):
    """Accepts her invitation by the link in the server's log."""

    def __init__(self, tab, log, number):
        super().__init__()
        self.range, email = None, f"singer{number}@example.com"
        tab.call("people/invite", name=f"Singer {number}", email=email, role="singer")
        while len(codes := re.findall(r"/reset#([\w.~-]+)", open(log.name).read())) <= number:
            time.sleep(0.02)
        self.call("reset/set_password", code=codes[number], password="a-long-password")
        self.call("account/sign_in", email=email, password="a-long-password")

    def set_range(self, low, high):
        self.range = self.call("voices/save", change={"was": self.range, "now": {"low": low, "high": high}})


def press(tab, label, selector):
    return tab.run(f"({PRESS})({json.dumps(label)}, {json.dumps(selector)})")


def propose_and_apply(tab, title, ranges):
    parts = [{"id": i, "name": f"Part {i}", "range": {"low": low, "high": high}} for i, (low, high) in enumerate(ranges)]
    song_id = tab.call("songs/add", written={"title": title, "parts": parts})
    casts = []
    for _ in range(2):
        tab.visit(f"/songs/{song_id}")
        seconds = press(tab, "Propose a cast", "dialog .parts")
        print(f"{title}: proposed in {seconds:.2f} s")
        assert seconds < LIMIT
        casts.append(tab.run(SHOWN_CAST))

    print(f"{title}: applied in {press(tab, 'Apply this cast', '.verdict[data-status=ready]'):.2f} s")
    song = tab.call("book/song", id=song_id)
    assert casts[0] == casts[1] == [sorted(it["name"] for it in part["singers"]) for part in song["sections"]]
    choose_key(tab, title, song_id)
    rewrite(tab, song_id)
    return sorted(map(len, casts[0])), song["suggested_shift"]


def choose_key(tab, title, song_id):
    sections = tab.call("book/song", id=song_id)["sections"]
    highest = min(it["range"]["high"] - part["range"]["high"] for part in sections for it in part["singers"])
    tab.visit(f"/songs/{song_id}?shift={highest}")
    print(f"{title}: chose {highest:+} in {press(tab, 'Sing it in this key', '.verdict .badge.primary'):.2f} s")
    entry = next(it for it in tab.call("book/contents") if it["id"] == song_id)
    assert entry["shift"] == entry["chosen_shift"] == highest


def rewrite(tab, song_id):
    before = tab.call("book/song", id=song_id)
    was = before["arrangement"]
    lowered = [part | {"range": {end: note - 2 for end, note in part["range"].items()}} for part in was["parts"]]
    tab.call("songs/correct", id=song_id, change={"was": was, "now": was | {"parts": lowered}})
    after = tab.call("book/song", id=song_id)
    assert after["shift"] == after["key_choice"]["shift"] == before["shift"] + 2


with tempfile.NamedTemporaryFile() as log, browser.directors_tab(seconds=300, log=log) as tab:
    singers = [Singer(tab, log, number) for number in range(SINGERS)]
    for singer in singers:
        singer.set_range(24, 96)
    assert propose_and_apply(tab, "All alike", [(60, 72)] * PARTS) == ([2] * 12 + [3] * 12, 0)

    # The most work: everyone can sing at many shifts, and each shift lets someone take another part.
    draw = random.Random(1).randrange
    for singer in singers:
        singer.set_range(24 + draw(24), 96 - draw(24))
    notes = [42 + i * 3 // 2 for i in range(PARTS)]
    assert propose_and_apply(tab, "All different", list(zip(notes, notes))) == ([2] * 12 + [3] * 12, 0)
