#!/usr/bin/env python3
"""Fills the built server with a far larger book than a group has, and reads it back."""
import time

import server

SONGS, PARTS, SINGERS = 200, 24, 30
call = server.Client().call


def add_cast_song(title, singers):
    parts = [{"id": i, "name": f"Part {i}", "range": {"low": 60, "high": 72}} for i in range(PARTS)]
    song_id = call("songs/add", written={"title": title, "remarks": "la" * 1000, "parts": parts})
    moves = [{"singer": singer, "to": i % PARTS} for i, singer in enumerate(singers)]
    seen = call("book/song", id=song_id)["sections"]
    call("casting/recast", id=song_id, seen=seen, idea={"moves": moves, "status": "needs_ranges", "shift": 0})


def fill_and_read():
    call("account/sign_in", **server.DIRECTOR)
    for i in range(SINGERS):
        call("people/invite", name=f"Singer {i}", email=f"singer{i}@example.com", role="singer")
    singers = [member["singer"] for member in call("roster/everyone")["singing"]]
    for i in range(SONGS):
        add_cast_song(f"Song {i}", singers)

    started = time.monotonic()
    entries = call("book/contents")
    print(f"read {len(entries)} songs in {time.monotonic() - started:.3f} s")
    assert len(entries) == SONGS
    assert all(it["status"] == "needs_ranges" and len(it["holdups"]) == SINGERS for it in entries)


with server.running():
    fill_and_read()
