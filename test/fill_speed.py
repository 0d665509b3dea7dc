#!/usr/bin/env python3
"""Times Fill the time in a real browser, for a guitarist who knows 200 songs."""
import json
import sys
import time

sys.dont_write_bytecode = True
from support.chromium import Browser

SONGS = 200
MOST_SECONDS = 2


def school(minutes, seconds_of):
    ids = range(1, SONGS + 1)
    songs = [{"id": n, "title": f"Song {n}", "style": "son", "seconds": seconds_of(n),
              "keys": ["g"], "parts": ["guitar"], "trumpets_overlap_voice": False} for n in ids]
    guitarist = {"id": SONGS + 1, "name": "Ana", "roles": ["guitar"],
                 "skills": [{"song": n, "part": "guitar", "key": "g"} for n in ids]}
    invitation = {"id": SONGS + 2, "group_name": "Sol",
                  "booking": {"host": "Plaza", "day": "friday", "start": 0, "minutes": minutes},
                  "placements": [{"student": SONGS + 1, "role": "guitar"}]}
    return {"students": [guitarist], "songs": songs, "invitations": [invitation],
            "next_id": SONGS + 3}


def fill(minutes, seconds_of):
    with Browser() as browser:
        browser.start()
        text = json.dumps(school(minutes, seconds_of))
        browser.evaluate(f"localStorage.setItem('mariachi-school', {json.dumps(text)})")
        browser.visit("/")
        browser.click("Start a program")
        browser.expect_texts(".music", [f"0:00 of {minutes} min"])
        began = time.monotonic()
        browser.click("Fill the time")
        browser.expect_texts(".music", [f"{minutes}:00 of {minutes} min"])
        took = time.monotonic() - began
        print(f"{minutes} minutes were filled in {took:.2f} s")
        assert took < MOST_SECONDS


fill(60, lambda n: 100 + n)
fill(24 * 60, lambda n: 400 + n)  # The longest booking.
