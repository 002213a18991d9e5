#!/usr/bin/env python3
"""Prints rows with long words in their names, to see that no word is cut in two."""
import json
import random
import re
import string
import sys

sys.dont_write_bytecode = True
from plans import clinic_plan
from printer import Browser, limit_time

# These are in millimetres.
USUAL_TYPE, SMALLER_TYPE = 3.4, 2.5
USUAL_ROOM = 27

# These include the widest words of 15 letters that were found, and some that only just fit.
WORDS = """
    acknowledgement chromatographed unaccommodating noncommunicable recommendations haemoglobin
    breastfeeding complementary malnourished communicable consultation immunisation counselling
    participation vaccinations grandmother counsellor’s newborn pregnant lactating anaemia child
    fever iron and of café
""".split()
JOINS = ["{} {}"] * 4 + ["{}/{}", "{}-{}", "{}–{}", "{}, {}", "{},{}", "{} ({})", "{}({})", "{}&{}"]
JOINS += ["{}+{}", "{}.{}", "{}: {}", "{} “{}”", "{}2{}", "{}_{}"]

# For each strip: the lines of its name, its type's size, and whether all of it is inside its place.
READ_NAMES = """[...document.querySelectorAll('.sheet h4')].map(place => {
  const name = place.querySelector('span'), frame = place.getBoundingClientRect()
  const lines = new Map(), texts = document.createTreeWalker(name, NodeFilter.SHOW_TEXT)
  const parts = [...place.children].map(it => it.getBoundingClientRect())
  while (texts.nextNode()) {
    for (let at = 0; at < texts.currentNode.length; at++) {
      const range = new Range()
      range.setStart(texts.currentNode, at)
      range.setEnd(texts.currentNode, at + 1)
      const letter = range.getClientRects()[0], line = Math.round(letter.top)
      lines.set(line, (lines.get(line) ?? '') + range)
      if (range.toString() != ' ') parts.push(letter)
    }
  }
  return {
    name: name.textContent,
    lines: [...lines.values()],
    size: Math.round(parseFloat(getComputedStyle(name).fontSize) / frame.width * 300) / 10,
    is_inside: parts.every(it => it.left >= frame.left && it.right <= frame.right
      && it.top >= frame.top && it.bottom <= frame.bottom),
  }
})"""


def rows_named(names):
    """Each row has two strips of the lowest height, and the second says "continued"."""
    activities = [{"id": at, "name": name} for at, name in enumerate(names)]
    return clinic_plan(activities, [*range(len(names))], ["0-4", "5-14", "15+"])


def words_of(*lines):
    return re.findall(r"[A-Za-zÉé’]+", " ".join(lines))


def opened_words_of(*names):
    """Each word with the bracket or quote that opens it, which has to stay on its line."""
    return re.findall(r"[(“]?[A-Za-zÉé’]+", " ".join(names))


def read_strips(browser):
    """Checks each name in the preview and in print, and returns all of those strips."""
    strips = []
    for media in "screen", "print":
        browser.call("Emulation.setDeviceMetricsOverride", width=1280, height=900, deviceScaleFactor=1, mobile=False)
        browser.call("Emulation.setEmulatedMedia", media=media)
        strips += browser.evaluate(READ_NAMES)
    for strip in strips:
        assert words_of(*strip["lines"]) == words_of(strip["name"]), strip
        assert strip["is_inside"], strip
    return strips


def check_capitals():
    smaller = [
        "BREASTFEEDING COUNSELLING",
        "CONTRACEPTIVES",
        "COMPLEMENTARY FEEDING",
        "NONCOMMUNICABLE DISEASE SCREENING",
        "MAM/SAM MALNOURISHED CHILD FOLLOW-UP",
    ]
    usual = ["Fever", "IMMUNISATION"]
    with Browser() as browser:
        browser.open(rows_named(smaller + usual))
        strips, pages = read_strips(browser), browser.print()
    assert [strip["size"] for strip in strips] == ([SMALLER_TYPE] * 10 + [USUAL_TYPE] * 4) * 2
    printed = words_of(*(piece.text for page in pages for piece in page.pieces))
    assert all(printed.count(word) == 2 for word in words_of(*smaller, *usual))
    assert printed.count("continued") == 7


def drawn_name(dice):
    """Ordinary words in any case, with any signs between them."""
    case = dice.choice([str.upper, str.upper, str.capitalize, str.lower])
    name = case(dice.choice(WORDS))
    for _ in range(dice.randrange(4)):
        name = dice.choice(JOINS).format(name, case(dice.choice(WORDS)))
    return name


def drawn_word(dice):
    """Any letters at all, about as wide as the usual type has room for."""
    letters, count = dice.choice([(string.ascii_uppercase, 11), ("AFLOPRTVWY", 11), (string.ascii_letters, 12)])
    return "".join(dice.choices(letters, k=count + dice.randrange(2)))


def check_drawn_names():
    """A short name has the usual type just if the browser finds that its words fit in that."""
    dice = random.Random(1)
    drawn = [draw(dice) for draw in (drawn_name, drawn_word) for _ in range(250)]
    names = list({name.lower(): name for name in drawn if len(name) <= 70}.values())
    with Browser() as browser:
        browser.open(rows_named(names))
        strips = read_strips(browser)
        widths = browser.evaluate(f"""{{
          const pen = document.createElement('canvas').getContext('2d')
          pen.font = 'bold 1000px ' + getComputedStyle(document.querySelector('.sheet h4')).fontFamily
          Object.fromEntries({json.dumps(opened_words_of(*names))}.map(it => [it, pen.measureText(it).width]))
        }}""")
    assert len(strips) == 4 * len(names)
    for strip in strips:
        widest = max(widths[word] for word in opened_words_of(strip["name"])) / 1000 * USUAL_TYPE
        if len(strip["name"]) > 36 or widest > USUAL_ROOM + 0.1:
            assert strip["size"] == SMALLER_TYPE, strip
        elif widest <= USUAL_ROOM:
            assert strip["size"] == USUAL_TYPE, strip


limit_time()
check_drawn_names()
check_capitals()
