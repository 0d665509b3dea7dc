"""Reads the text of a PDF that Chromium has printed. It knows only what Chromium writes."""
import re
import zlib


def pages(pdf):
    """Gives each page's text with no spaces, since a line's end leaves none."""
    objects = dict(re.findall(rb"\n(\d+) 0 obj\n(.*?)\nendobj", pdf, re.S))

    def stream(number):
        return zlib.decompress(objects[number].split(b"stream\n", 1)[1])

    def letters_of(font):
        table = stream(re.search(rb"/ToUnicode (\d+)", objects[font])[1]).decode()
        letters = {}
        for line in table.split("endcodespacerange")[1].splitlines():
            match re.findall(r"<(\w+)>", line):
                case [glyph, text]:
                    letters[int(glyph, 16)] = bytes.fromhex(text).decode("utf-16-be")
                case [first, last, start]:
                    for step, glyph in enumerate(range(int(first, 16), int(last, 16) + 1)):
                        letters[glyph] = chr(int(start, 16) + step)
        return letters

    def text_of(page):
        fonts = {name: letters_of(font) for name, font in re.findall(rb"/(F\d+) (\d+) 0 R", page)}
        drawing = stream(re.search(rb"/Contents (\d+)", page)[1])
        text = ""
        for font, glyphs in re.findall(rb"/(F\d+) [\d.]+ Tf|<(\w+)> Tj", drawing):
            if font:
                letters = fonts[font]
            text += "".join(letters[int(it, 16)] for it in re.findall(rb"....", glyphs))
        return unspaced(text)

    return [text_of(it) for it in objects.values() if it.startswith(b"<</Type /Page\n")]


def unspaced(text):
    return "".join(text.replace("ﬁ", "fi").split())
