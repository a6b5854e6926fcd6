#!/usr/bin/env python3
"""Measures the pitch of what the built page plays in Chromium.

src/sound.tests hears each control as far as the Speaker port. This covers the rest of the way.
"""
import json

import browser

# The page gets a context that records, in place of one that plays.
RECORDER = """
window.AudioContext = function () { return window.recording = new OfflineAudioContext(1, 88200, 44100) }

// Presses a control, and gives the strongest whole frequency in the fifth of a second after each time.
window.measure = async (label, times) => {
  const find = () => [...document.querySelectorAll("button")].find(it => (it.ariaLabel ?? it.textContent) === label)
  while (!find() || !window.recording) {
    find()?.click()
    await new Promise(done => setTimeout(done, 200))
  }
  const samples = (await recording.startRendering()).getChannelData(0)
  return times.map(time => {
    const part = samples.subarray(time * 44100, time * 44100 + 8820)
    let best = { hertz: 0, strength: 0 }
    for (let hertz = 30; hertz < 2200; hertz++) {
      let x = 0, y = 0
      part.forEach((sample, i) => {
        const angle = 2 * Math.PI * hertz * i / 44100, tapered = sample * Math.sin(Math.PI * i / 8820) ** 2
        x += tapered * Math.cos(angle)
        y += tapered * Math.sin(angle)
      })
      if (Math.hypot(x, y) > best.strength) best = { hertz, strength: Math.hypot(x, y) }
    }
    return best.hertz
  })
}
"""


def check(tab):
    tab.send("Page.addScriptToEvaluateOnNewDocument", source=RECORDER)
    soprano = {"id": 1, "name": "Soprano", "range": {"low": 62, "high": 79}}
    song = tab.call("songs/add", written={"title": "Shenandoah", "written_key": "d_major", "parts": [soprano]})
    for path, label, times, expected in [
        (f"/songs/{song}?shift=-2", "Hear the lowest and highest notes of Soprano", [0.1, 0.8], [261.63, 698.46]),
        (f"/songs/{song}?shift=-3", "Give the pitch", [0.1], [493.88]),
        ("/voice", "Play A4", [0.1], [440]),
    ]:
        tab.visit(path)
        heard = tab.run(f"measure({json.dumps(label)}, {times})")
        print(f"{label}: {heard} Hz")
        assert all(abs(a - b) < 1 for a, b in zip(heard, expected)), f"expected {expected}"


with browser.directors_tab(seconds=120) as tab:
    check(tab)
