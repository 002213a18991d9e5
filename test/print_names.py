#!/usr/bin/env python3
"""Prints rows with long words in their names, to see that no word is cut in two."""
import re
import signal
import sys

sys.dont_write_bytecode = True
from printer import Browser

# These are in millimetres.
USUAL_TYPE, SMALLER_TYPE = 3.4, 2.5

# For each strip: the lines of its name, its type's size, and whether all of it is inside its place.
READ_NAMES = """[...document.querySelectorAll('.sheet h4')].map(place => {
  const name = place.querySelector('span'), frame = place.getBoundingClientRect()
  const lines = new Map(), texts = document.createTreeWalker(name, NodeFilter.SHOW_TEXT)
  const parts = [...place.children].map(it => it.getBoundingClientRect())
  while (texts.nextNode()) {
    for (let at = 0; at < texts.currentNode.length; at++) {
      const range = new Range()
      range.setStart(texts.currentNode, at)
      range.setEnd(texts.currentNode, at + 1)
      const letter = range.getClientRects()[0], line = Math.round(letter.top)
      lines.set(line, (lines.get(line) ?? '') + range)
      if (range.toString() != ' ') parts.push(letter)
    }
  }
  return {
    name: name.textContent,
    lines: [...lines.values()],
    size: Math.round(parseFloat(getComputedStyle(name).fontSize) / frame.width * 300) / 10,
    is_inside: parts.every(it => it.left >= frame.left && it.right <= frame.right
      && it.top >= frame.top && it.bottom <= frame.bottom),
  }
})"""


def plan_of(names):
    """Each row has two strips of the lowest height, and the second says "continued"."""
    table = {"id": 0, "office": 0, "name": "Cases", "columns": "female_male"}
    return {
        "offices": [{"id": 0, "name": "Clinic"}],
        "blocks": [{"id": 0, "name": "Home visits"}],
        "activities": [{"id": at, "block": 0, "name": name} for at, name in enumerate(names)],
        "tables": [{**table, "activities": [*range(len(names))], "groups": {"typed": "0-4, 5-14, 15+"}}],
    }


def words_of(*lines):
    return re.findall(r"[A-Za-zÉé’]+", " ".join(lines))


def read_strips(browser):
    """Checks each name in the preview and in print, and returns all of those strips."""
    strips = []
    for media in "screen", "print":
        browser.call("Emulation.setDeviceMetricsOverride", width=1280, height=900, deviceScaleFactor=1, mobile=False)
        browser.call("Emulation.setEmulatedMedia", media=media)
        strips += browser.evaluate(READ_NAMES)
    for strip in strips:
        assert words_of(*strip["lines"]) == words_of(strip["name"]), strip
        assert strip["is_inside"], strip
    return strips


def check_capitals():
    smaller = [
        "BREASTFEEDING COUNSELLING",
        "CONTRACEPTIVES",
        "COMPLEMENTARY FEEDING",
        "NONCOMMUNICABLE DISEASE SCREENING",
        "MAM/SAM MALNOURISHED CHILD FOLLOW-UP",
    ]
    usual = ["Fever", "IMMUNISATION"]
    with Browser() as browser:
        browser.open(plan_of(smaller + usual))
        strips, pages = read_strips(browser), browser.print()
    assert [strip["size"] for strip in strips] == ([SMALLER_TYPE] * 10 + [USUAL_TYPE] * 4) * 2
    printed = words_of(*(piece.text for page in pages for piece in page.pieces))
    assert all(printed.count(word) == 2 for word in words_of(*smaller, *usual))
    assert printed.count("continued") == 7


# This ends the script by an exception, so that Chromium is stopped too.
signal.signal(signal.SIGALRM, lambda *_: sys.exit("Chromium took too long"))
signal.alarm(180)

check_capitals()
