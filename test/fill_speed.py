#!/usr/bin/env python3
"""Times Fill the time in a real browser, for a guitarist who knows 200 songs."""
import sys
import time

sys.dont_write_bytecode = True
from support.chromium import Browser
from support.schools import guitarist_school

SONGS = 200
MOST_SECONDS = 2


def fill(minutes, seconds_of):
    with Browser() as browser:
        browser.start()
        lengths = [seconds_of(n) for n in range(1, SONGS + 1)]
        browser.open_school(guitarist_school(lengths, minutes))
        browser.click("Start a program")
        browser.expect_texts(".music", [f"0:00 of {minutes} min"])
        began = time.monotonic()
        browser.click("Fill the time")
        browser.expect_texts(".music", [f"{minutes}:00 of {minutes} min"])
        took = time.monotonic() - began
        print(f"{minutes} minutes were filled in {took:.2f} s")
        assert took < MOST_SECONDS


fill(60, lambda n: 100 + n)
fill(24 * 60, lambda n: 400 + n)  # The longest booking.
