#!/usr/bin/env python3
"""Prints sheets to PDF, to see that the paper keeps a row's boxes together."""
import sys

sys.dont_write_bytecode = True
from plans import TWENTY_GROUPS, clinic_plan
from printer import Browser, is_box_name, limit_time

FEVER = 100


def row(number):
    return {"id": number, "name": f"Row {number}"}


def fever(**fields):
    return {"id": FEVER, "name": "Fever", **fields}


def print_sheet(activities, groups, spare_room=25):
    """With a table of Fever: the names of the boxes on each strip of each page, and each page's words."""
    with Browser() as browser:
        browser.open(clinic_plan(activities, [FEVER], groups, spare_room))
        pages = browser.print()
    strips, words = [], []
    for number, page in enumerate(pages, 1):
        lines = {}
        for piece in page.pieces:
            if is_box_name(piece.text):
                lines.setdefault(round(piece.y), []).append(piece.text)
        foot = page.pieces[-1]
        assert foot.text.endswith(f"Page {number} of {len(pages)}") and max(lines) < foot.y
        strips.append([" ".join(names) for names in lines.values()])
        words.append([piece.text for piece in page.pieces])
        assert words[-1].count("Home visits") == 1, f"page {number}'s heading"
    for number, page in enumerate(words, 1):
        # The names of one row's boxes start with the same letter.
        runs_on = number < len(strips) and strips[number - 1][-1][0] == strips[number][0][0]
        said = [text for text in page if "continues" in text]
        assert said == [f"The last row continues on page {number + 1}."] * runs_on, (number, said)
    return strips, words


def check_row_moved_whole():
    activities = [*map(row, range(1, 10)), fever(), row(10)]
    strips, words = print_sheet(activities, ["0-4", "5-14", "15+"])
    assert strips == [[f"{it}1" for it in "ABCDEFGHJ"], ["K1 K2 K3 K4 K5 K6", "K7 K8 K9", "L1"]]
    assert [page.count("continued") for page in words] == [0, 1]
    assert all(page[-1].startswith("Edition 851652") for page in words)


def check_band_as_high_as_a_page():
    girls = {"marks": 940, "group": {"sexes": {"only": "female"}}}
    strips, _ = print_sheet([row(1), fever(workload=[girls]), row(2)], ["all"], 100)
    assert strips == [["A1"], ["B1 B2 B3"], ["C1"]]


def check_largest_table():
    """Its row is higher than a page, so it starts one and runs on, with every band whole."""
    (first, *later), _ = print_sheet([row(1), fever(workload=[{"marks": 1000}])], TWENTY_GROUPS, 100)
    assert first == ["A1"] and len(later) > 1
    strips = [strip.split() for page in later for strip in page]
    assert sum(strips, []) == [f"B{at + 1}" for at in range(60)]
    assert all(len(strip) % 3 == 0 for strip in strips), "a band is parted"


def check_busy_row_on_one_page():
    strips, _ = print_sheet([fever(workload=[{"marks": 1000}])], ["0-4", "5-59"], 100)
    assert strips == [["A1 A2 A3", "A4 A5 A6 A7"]]
    strips, _ = print_sheet([fever(workload=[{"marks": 900}])], ["under 1", "1-4", "5-59"], 100)
    assert strips == [["A1 A2 A3 A4 A5 A6", "A7 A8 A9 A10"]]


def check_row_that_runs_on():
    strips, words = print_sheet([fever(workload=[{"marks": 400}])], TWENTY_GROUPS)
    assert [page[-1].split()[-1] for page in strips] == ["A42", "A60"]
    assert "The last row continues on page 2." in words[0]


limit_time()
check_row_moved_whole()
check_band_as_high_as_a_page()
check_largest_table()
check_busy_row_on_one_page()
check_row_that_runs_on()
