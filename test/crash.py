#!/usr/bin/env python3
"""Kills a real browser two seconds after a change, and looks at what it opens with."""
import json
import sys
import time

sys.dont_write_bytecode = True
from support.chromium import Browser

CARD = ".invitation[href$='group=29'] :is(.music, .verdict)"  # Marisol’s quinceañera.
WARNING = ".unreadable [role=alert]"
SAMPLE = ["29:30 of 30 min", "1 request not playable"]
REHEARSED = ["32:35 of 30 min", "Ready to play"]
WITHOUT_BETO = ["0:00 of 30 min", "4 requests not playable"]
SET_ASIDE = "A school that this browser had saved couldn’t be read, and has been set aside."


def crash(browser):
    time.sleep(2)
    browser.kill()
    browser.start()


def rehearse(browser):
    browser.visit("/?screen=practice")
    browser.click("Mark learned: Renata Mora, Trumpet 2 in G, El Son de la Negra")


def discard(browser):
    browser.click("Discard it")
    browser.click("Discard")


def rehearsed_text():
    with Browser() as browser:
        browser.start()
        rehearse(browser)
        browser.click("Your school")
        return browser.download("Save to a file")


def start_after_old_page(browser, key, text):
    browser.start("/icon.svg")
    browser.evaluate(f"localStorage.setItem({json.dumps(key)}, {json.dumps(text)})")
    time.sleep(1)  # Even a browser that's closed can drop what has only just been stored.
    browser.quit()
    browser.start()


def a_learned_part_is_kept(browser):
    browser.start()
    rehearse(browser)
    crash(browser)
    browser.expect_texts(CARD, REHEARSED)


def the_old_copy_does_not_come_back(browser):
    start_after_old_page(browser, "mariachi-school", REHEARSED_TEXT)
    browser.click("Remove: Beto Salazar")
    crash(browser)
    browser.expect_texts(CARD, WITHOUT_BETO)
    browser.visit("/")
    browser.expect_texts(CARD, WITHOUT_BETO)


def an_unreadable_school_is_kept_until_it_is_discarded(browser):
    start_after_old_page(browser, "mariachi-school", DAMAGED_TEXT)
    browser.click("Remove: Beto Salazar")
    crash(browser)
    browser.expect_texts(WARNING, [SET_ASIDE])
    assert browser.download("Download the unreadable school") == DAMAGED_TEXT
    discard(browser)
    crash(browser)
    browser.expect_texts(CARD, WITHOUT_BETO)
    browser.expect_texts(WARNING, [])


def what_the_old_page_set_aside_stays_discarded(browser):
    start_after_old_page(browser, "mariachi-school.unread", DAMAGED_TEXT)
    discard(browser)
    crash(browser)
    browser.expect_texts(CARD, SAMPLE)
    browser.expect_texts(WARNING, [])


REHEARSED_TEXT = rehearsed_text()
DAMAGED_TEXT = REHEARSED_TEXT.replace('"seconds":150', '"seconds":0')

for case in [
    a_learned_part_is_kept,
    the_old_copy_does_not_come_back,
    an_unreadable_school_is_kept_until_it_is_discarded,
    what_the_old_page_set_aside_stays_discarded,
]:
    with Browser() as fresh:
        case(fresh)
    print("passed:", case.__name__)
