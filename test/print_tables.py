#!/usr/bin/env python3
"""Prints guides with tables to PDF, and reads each page as a worker would who had only that one."""
import json
import sys

sys.dont_write_bytecode = True
from plans import TWENTY_GROUPS
from printer import Browser, check_margins, check_room_for_blank, is_box_name, limit_time

HEADINGS = ["Ages", "Female", "Male", "Other sex", "Total"]
LONG_NAME = "Monthly cases of fever seen at home, by age group and sex, with totals"
OFFICE = "District health office"
NOTE = "“Diarrhoea” and “Fever”: A visit for two of these activities counts twice."

# These are the example's ids.
DISTRICT = 3
DIARRHOEA, FEVER, PREGNANCY = 21, 22, 23


def table(name, activities, groups):
    return {
        "office": DISTRICT,
        "name": name,
        "activities": activities,
        "groups": {"typed": ", ".join(groups)},
        "columns": "female_male_other",
        "with_totals": True,
    }


def example_with(tables):
    with open("site/src/rules/golden/example-before-tables.json", encoding="utf-8") as file:
        plan = json.load(file)["plan"]
    return {**plan, "tables": [{"id": 100 + at, **it} for at, it in enumerate(tables)]}


def print_guide(plan):
    """The guide's pages, blank and then filled in by practice."""
    with Browser() as browser:
        browser.open(plan)
        browser.click("Adding-up guide")
        browser.wait_for(".guide")
        blank = browser.print()
        browser.click("Practice")
        browser.click("Make up a whole month")
        browser.wait_for(".results")
        return blank, browser.print()


def read_rows(pages, names):
    """Each row of each table, with the pages that it's on. Each page has to say whose it is."""
    stamps = [it.text for it in pages[0].pieces if it.text.startswith(("Edition", "Guide code"))]
    rows = []
    for number, page in enumerate(pages, 1):
        # A line's words are a fraction of a millimetre apart in height.
        pieces = sorted(page.pieces, key=lambda piece: (round(piece.y), piece.x))
        texts = [piece.text for piece in pieces]
        check_margins(page)
        if not rows and not names.intersection(texts):
            continue
        assert {OFFICE, *stamps} <= set(texts), f"page {number}'s office, edition or guide code"
        assert names.intersection(texts), f"page {number} names no table"
        assert texts[-len(HEADINGS):] != HEADINGS, f"page {number} ends with a heading"

        name, body_at = None, 0
        for at, piece in enumerate(pieces):
            is_answer = piece.text in ("Answer", "Add across", "Add down")
            if piece.text in names:
                name, body_at = piece.text, at + 1 + len(HEADINGS)
                assert texts[at + 1:body_at] == HEADINGS, f"page {number}'s column headings"
            elif name is None or at < body_at:
                assert name or not (is_answer or rows and is_box_name(piece.text)), piece
            elif piece.text in TWENTY_GROUPS + ["Total", "all"]:
                rows.append({"table": name, "heading": piece.text, "words": [], "pages": {number}})
            elif is_answer or is_box_name(piece.text):
                assert rows[-1]["table"] == name, f"page {number}: {piece}"
                check_room_for_blank(piece)
                rows[-1]["words"].append(piece.text)
                rows[-1]["pages"].add(number)
    return rows


def boxes_in(row):
    return sorted(filter(is_box_name, row["words"]))


def check_largest_table():
    assert len(LONG_NAME) == 70
    for pages in print_guide(example_with([table(LONG_NAME, [FEVER], TWENTY_GROUPS)])):
        rows = read_rows(pages, {LONG_NAME})
        assert [row["heading"] for row in rows] == TWENTY_GROUPS + ["Total"]
        assert all(len(row["pages"]) == 1 for row in rows), "a row is split"
        assert rows[0]["pages"] != rows[-1]["pages"]
        assert sorted(sum(map(boxes_in, rows), [])) == sorted(f"B{at + 1}" for at in range(63))
        for row in rows[:-1]:
            assert (row["words"].count("Answer"), row["words"].count("Add across")) == (3, 1), row
        assert rows[-1]["words"] == ["Add down"] * 4


def check_many_tables():
    """Tables of several heights meet the foot of a page at their names, rows and notes."""
    tables = [table(f"Table {at}", [DIARRHOEA, FEVER], TWENTY_GROUPS[1:2 + at % 5]) for at in range(40)]
    pages, _ = print_guide(example_with(tables))
    rows = read_rows(pages, {it["name"] for it in tables})
    assert all(len(row["pages"]) == 1 for row in rows), "a row is split"
    assert len(rows) == 8 * (1 + 3 + 4 + 5 + 6)
    for number, page in enumerate(pages, 1):
        ending = {row["table"]: row["pages"] for row in rows}.values()
        notes = [piece for piece in page.pieces if piece.text == NOTE]
        assert len(notes) >= list(ending).count({number}), f"page {number} has lost a note"


def check_row_longer_than_a_page():
    visits = [DIARRHOEA, FEVER, PREGNANCY]
    tables = [table("By age", visits, TWENTY_GROUPS), table("Everyone", visits, ["all"])]
    pages, _ = print_guide(example_with(tables))
    *short, long = read_rows(pages, {"By age", "Everyone"})
    assert all(len(row["pages"]) == 1 for row in short), "a row is split"
    assert len(long["pages"]) > 1
    assert boxes_in(long) == sorted(sum(map(boxes_in, short), []))


limit_time()
check_largest_table()
check_many_tables()
check_row_longer_than_a_page()
