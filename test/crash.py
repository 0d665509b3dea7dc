#!/usr/bin/env python3
"""Kills a real browser two seconds after a change, and looks at what it opens with."""
import json
import sys
import time

sys.dont_write_bytecode = True
from support.chromium import Browser

CARD = ".invitation[href$='group=29'] :is(.music, .verdict)"  # Marisol’s quinceañera.
REHEARSED = ["32:35 of 30 min", "Ready to play"]
WITHOUT_BETO = ["0:00 of 30 min", "4 requests not playable"]


def crash(browser):
    time.sleep(2)
    browser.kill()
    browser.start()


def rehearse(browser):
    browser.visit("/?screen=practice")
    browser.click("Mark learned: Renata Mora, Trumpet 2 in G, El Son de la Negra")


def rehearsed_text():
    with Browser() as browser:
        browser.start()
        rehearse(browser)
        browser.click("Your school")
        return browser.download("Save to a file")


def start_after_old_page(browser, key, text):
    browser.start("/icon.svg")
    browser.evaluate(f"localStorage.setItem({json.dumps(key)}, {json.dumps(text)})")
    browser.quit()
    browser.start()


def a_learned_part_is_kept(browser):
    browser.start()
    rehearse(browser)
    crash(browser)
    browser.expect_texts(CARD, REHEARSED)


def the_old_copy_does_not_come_back(browser):
    start_after_old_page(browser, "mariachi-school", REHEARSED_TEXT)
    browser.click("Remove: Beto Salazar")
    crash(browser)
    browser.expect_texts(CARD, WITHOUT_BETO)
    browser.visit("/")
    browser.expect_texts(CARD, WITHOUT_BETO)


REHEARSED_TEXT = rehearsed_text()

for case in [
    a_learned_part_is_kept,
    the_old_copy_does_not_come_back,
]:
    with Browser() as fresh:
        case(fresh)
    print("passed:", case.__name__)
