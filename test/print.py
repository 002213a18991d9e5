#!/usr/bin/env python3
"""Prints a large plan's sheet and guide to PDF, since page tests don't split them into pages."""
import re
import sys

sys.dont_write_bytecode = True
from printer import Browser, check_margins, check_room_for_blank, is_box_name, limit_time

# Eight activities are cut at each of 20 birthdays, so each has 21 boxes.
ROWS, YEARS = "ABCDEFGH", 20
OFFICES = ["Block office", "District office", "State office"]


def total(name, office, rows, first_year, years):
    """A total, with the names of the boxes that have to add up to it."""
    until = 1800 if first_year + years > YEARS else (first_year + years) * 12
    return {
        "name": name,
        "office": office,
        "activities": [ROWS.index(row) for row in rows],
        "group": {"ages": {"from": first_year * 12, "until": until}},
    }, [f"{row}{year + 1}" for row in rows for year in range(first_year, first_year + years)]


TOTALS = (
    [total(f"Year {year} of {row}", 0, row, year, 1) for row in ROWS for year in range(YEARS)]
    + [total(f"All of {rows}", 1, rows, 0, YEARS + 1) for rows in ("A", "BC", "DEF", "GH", "ABCD")]
    + [total("Longer than a page", 2, ROWS, 0, YEARS + 1), total("The last", 2, "H", 3, 2)]
)

PLAN = {
    "offices": [{"id": at, "name": name} for at, name in enumerate(OFFICES)],
    "blocks": [{"id": 0, "name": "Visits"}],
    "activities": [{"id": at, "name": f"Row {row}", "block": 0} for at, row in enumerate(ROWS)],
    "totals": [{"id": at, **fields} for at, (fields, _) in enumerate(TOTALS)],
}

PRACTICE_NOTE = "Practice only, with made-up numbers"


def texts(page):
    return [piece.text for piece in page.pieces]


def codes_on(page):
    return [text for text in texts(page) if "Guide code" in text]


def check_paper(pages):
    assert len(pages) > 1
    for page in pages:
        assert (round(page.width), round(page.height)) == (210, 297), "it isn't A4"
        check_margins(page)


def check_sheet(pages, previewed, edition):
    printed = [list(filter(is_box_name, texts(page))) for page in pages]
    assert printed == previewed, "the paper breaks differently from the preview"
    assert sum(printed, []) == [f"{row}{box + 1}" for row in ROWS for box in range(YEARS + 1)]
    for at, page in enumerate(pages):
        assert texts(page)[-1] == f"{edition} · Page {at + 1} of {len(pages)}"
        assert not codes_on(page)


def check_guide(pages, edition, code):
    """Reads each page from the top, as a worker would who had only that page."""
    names = {fields["name"] for fields, _ in TOTALS}
    found = []
    for number, page in enumerate(pages, 1):
        assert edition in texts(page), f"page {number} has no edition"
        assert set(codes_on(page)) == {code}, f"page {number}'s guide code"
        office = None
        for piece in sorted(page.pieces, key=reading_order(names)):
            if piece.text in OFFICES:
                office = piece.text
            elif piece.text in names:
                found.append({"name": piece.text, "office": office, "sum": [], "pages": {number}})
            elif is_box_name(piece.text) or piece.text in ("+", "=", "Total"):
                assert found and found[-1]["office"] == office, f"page {number}: {piece}"
                found[-1]["sum"].append(piece.text)
                found[-1]["pages"].add(number)
                if piece.text not in "+=":
                    check_room_for_blank(piece)
        assert texts(page)[-1] not in (edition, code, *OFFICES), f"page {number} ends with a heading"

    assert [line["name"] for line in found] == [fields["name"] for fields, _ in TOTALS]
    for line, (fields, boxes) in zip(found, TOTALS):
        assert line["office"] == OFFICES[fields["office"]], line
        assert [it for it in line["sum"] if is_box_name(it)] == boxes, line
        assert [line["sum"].count(it) for it in ("+", "=", "Total")] == [len(boxes) - 1, 1, 1], line
        assert len(line["pages"]) == (2 if line["name"] == "Longer than a page" else 1), line


def check_figures(pages, are_made_up):
    """Any page with numbers filled in says that they're made up, and no other page does."""
    for number, page in enumerate(pages, 1):
        assert any(text.isdigit() for text in texts(page)) == are_made_up, f"page {number}'s figures"
        assert (PRACTICE_NOTE in texts(page)) == are_made_up, f"page {number}'s note on practice"


def reading_order(names):
    # A total's name is read before a sum that starts beside it, though that's a little higher.
    return lambda piece: (round(piece.y - (5 if piece.text in names else 0), 1), piece.x)


limit_time()
with Browser() as browser:
    browser.open(PLAN)
    previewed = browser.evaluate(
        "[...document.querySelectorAll('.sheet')]"
        ".map(page => [...page.querySelectorAll('.name')].map(name => name.textContent))"
    )
    sheet = browser.print()
    browser.click("Adding-up guide")
    browser.wait_for(".guide")
    guide = browser.print()
    browser.click("Practice")
    browser.click("Make up a whole month")
    browser.wait_for(".results")
    worked_guide = browser.print()
    browser.click("Tally sheet")
    browser.wait_for(".sheet")
    worked_sheet = browser.print()

edition = re.match(r"Edition \d{6}", texts(sheet[0])[-1])[0]
code = codes_on(guide[0])[0]
check_paper(sheet)
check_paper(guide)
check_sheet(sheet, previewed, edition)
check_guide(guide, edition, code)
check_figures(sheet + guide, are_made_up=False)
check_figures(worked_sheet + worked_guide, are_made_up=True)
check_paper(worked_guide)
check_guide(worked_guide, edition, code)
