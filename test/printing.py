#!/usr/bin/env python3
"""Prints set sheets from a real browser, and reads back what's on each page."""
import base64
import sys

sys.dont_write_bytecode = True
from support import pdf
from support.chromium import Browser
from support.schools import guitarist_school

LETTER, A4 = (8.5, 11), (8.27, 11.69)  # Inches.


def printed(browser, paper):
    answer = browser.call("Page.printToPDF", paperWidth=paper[0], paperHeight=paper[1])
    return pdf.pages(base64.b64decode(answer["data"]))


def open_sheet(browser):
    browser.click("Set sheet")
    browser.expect("document.querySelector('.set-sheet')?.open", True)
    browser.expect("document.querySelector('.set-sheet').getAnimations().length", 0)


def expect_one_page(browser):
    open_sheet(browser)
    counts = [len(printed(browser, paper)) for paper in (LETTER, A4)]
    assert counts == [1, 1], f"the sheet took {counts} pages on Letter and A4"
    browser.click("Close")


def open_program(browser, playable, to_fix=0):
    """Opens a guitarist's program, whose last songs she hasn't learned."""
    lengths = [100] * (playable + to_fix)
    browser.open_school(guitarist_school(lengths, learned=playable, has_program=True))
    browser.expect_texts(".host", ["Plaza"])


def sample_sheets_take_one_page():
    with Browser() as browser:
        browser.start()
        expect_one_page(browser)
        browser.click("Start a program")
        browser.click("Fill the time")
        browser.expect_texts(".program .total", ["10 songs · 29:30 · 0:30 short"])
        expect_one_page(browser)
        browser.evaluate("document.querySelectorAll('.invitation')[2].click()")
        browser.click("Start a program")
        browser.expect_texts(".program .total", ["2 songs · 5:35 · 9:25 short"])
        expect_one_page(browser)


def thirty_songs_print_with_no_blank_page():
    with Browser() as browser:
        browser.start()
        open_program(browser, 30)
        open_sheet(browser)
        for paper in (LETTER, A4):
            pages = printed(browser, paper)
            assert len(pages) == 2, f"30 songs took {len(pages)} pages"
            assert all(f"Song{n}.Guitar:Ana" in "".join(pages) for n in range(1, 31)), pages
            assert "Song30.Guitar:Ana" in pages[-1], pages


def lines_of_sheet(playable, to_fix):
    rows = [f"Song {n}. Guitar: Ana G (Sol) Instrumental 1:40 {100 * n // 60}:{100 * n % 60:02}"
            for n in range(1, playable + 1)]
    notes = [f"Song to fix: Song {playable + n}. · Guitar: Nobody placed on guitar has learned it."
             for n in range(1, to_fix + 1)]
    return [pdf.unspaced(it) for it in ["Sol Plaza · Friday 12:00 am · 60 min", *rows, *notes]]


def expect_just(lines, pages):
    """Each line is printed whole and once. No page is without one, or has anything else."""
    for line in lines:
        assert sum(page.count(line) for page in pages) == 1, f"{line} isn't printed once"
    for number, page in enumerate(pages, 1):
        rest = page.replace(pdf.unspaced("Song Key Singer Length So far"), "")
        own = [line for line in lines if line in rest]
        assert own, f"page {number} of {len(pages)} has none of the sheet"
        assert len(rest) == len("".join(own)), f"page {number} has more than the sheet: {rest}"


def sheets_of_any_length_take_just_their_pages():
    # As the paper shrinks, the sheet's end crosses the foot of a page in steps of ten pixels.
    shrinking = [(8.5, tenths / 10) for tenths in range(80, 60, -1)]
    with Browser() as browser:
        browser.start()
        for playable, to_fix, papers in [
            (1, 0, [LETTER, A4]), (30, 3, [LETTER, A4]), (1, 60, [LETTER, A4]),
            (200, 2, [LETTER, A4]), (11, 0, shrinking), (10, 2, shrinking),
        ]:
            open_program(browser, playable, to_fix)
            open_sheet(browser)
            for paper in papers:
                expect_just(lines_of_sheet(playable, to_fix), printed(browser, paper))


sheets_of_any_length_take_just_their_pages()
sample_sheets_take_one_page()
thirty_songs_print_with_no_blank_page()
