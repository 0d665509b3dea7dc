#!/usr/bin/env python3
"""Kills a real browser two seconds after a change, and looks at what it opens with."""
import sys
import time

sys.dont_write_bytecode = True
from support.chromium import Browser

CARD = ".invitation[href$='group=29'] :is(.music, .verdict)"  # Marisol’s quinceañera.
REHEARSED = ["32:35 of 30 min", "Ready to play"]


def crash(browser):
    time.sleep(2)
    browser.kill()
    browser.start()


def rehearse(browser):
    browser.visit("/?screen=practice")
    browser.click("Mark learned: Renata Mora, Trumpet 2 in G, El Son de la Negra")


def a_learned_part_is_kept(browser):
    browser.start()
    rehearse(browser)
    crash(browser)
    browser.expect_texts(CARD, REHEARSED)


for case in [
    a_learned_part_is_kept,
]:
    with Browser() as fresh:
        case(fresh)
    print("passed:", case.__name__)
