#!/usr/bin/env python3
"""Reads the saved sheets as people would, and checks that they agree and keep the rules.

It runs the built program, $PROGRAM, on the example and on a very large group.
"""
import itertools
import math
import os
import pathlib
import re
import subprocess
import xml.etree.ElementTree as xml

SVG = "{http://www.w3.org/2000/svg}"
PAPER_ROUNDING = 0.03  # Millimetres. A position comes from a few numbers with two decimal places.


def millimetres(pattern, text):
    found = re.search(r"([\d.]+) m " + pattern, text)
    return round(1000 * float(found[1])) if found else 0


def leftward(text):
    return millimetres("(to your )?left", text) - millimetres("(to your )?right", text)


def read_marks(folder):
    """Returns (left, back) for each formation's number and mark's name."""
    marks = {}
    for line in (folder / "tape-marks.txt").read_text("utf-8").splitlines():
        if found := re.fullmatch(r"([A-Z]+\d+) +([\d.]+ m )(.*?)  +([\d, ]+)", line):
            for number in found[4].split(", "):
                marks[int(number), found[1]] = (leftward(found[3]), millimetres("", found[2]))
    return marks


def floors(page):
    return [rect for rect in page.iter(SVG + "rect") if rect.get("fill") == "#faf6ee"]


def check_drawn(floor, stage_width, point, x, y=None, from_audience=False):
    left, top, width = (float(floor.get(name)) for name in ("x", "y", "width"))
    scale = width / stage_width
    across, back = point[0] * scale, point[1] * scale
    assert abs(left + width / 2 + (across if from_audience else -across) - x) < PAPER_ROUNDING
    assert y is None or abs(top + back - y) < PAPER_ROUNDING


def read_plans(folder, stage_width, marks):
    """Returns each formation's map from a performer to their mark's name."""
    plans = []
    for number, path in enumerate(sorted(folder.glob("plan-*.svg")), 1):
        page = xml.parse(path).getroot()
        floor, placed = floors(page)[0], {}
        for mark, tag in zip(page, page[1:]):
            if tag.tag == SVG + "g":
                assert tag[0].text not in placed
                placed[tag[0].text] = mark.text
                point = marks[number, mark.text]
                check_drawn(floor, stage_width, point, float(mark.get("x")), from_audience=True)
        assert len(set(placed.values())) == len(placed)
        plans.append(placed)
    return plans


def check_card(pages, stage_width, marks, plans):
    name = pages[0].find(SVG + "title").text
    texts = [text.text for page in pages for text in page.iter(SVG + "text")]
    panels = [texts[at : at + 3] for at, text in enumerate(texts) if text.startswith("Mark ")]
    pictures = [floor for page in pages for floor in floors(page)]
    dots = [dot for page in pages for dot in page.iter(SVG + "circle") if dot.get("r") == "1.80"]
    assert len(panels) == len(pictures) == len(dots) == len(plans)

    before = None
    for at, (mark, position, move) in enumerate(panels):
        assert mark.split(",")[0] == "Mark " + plans[at][name]
        point = marks[at + 1, plans[at][name]]
        assert point == (leftward(position), millimetres("from the front", position))
        check_drawn(pictures[at], stage_width, point, *(float(dots[at].get(c)) for c in ("cx", "cy")))
        if before:
            back = millimetres("back", move) - millimetres("forward", move)
            assert (before[0] + leftward(move), before[1] + back) == point
        before = point


def check_stage(folder, stage_width, performer_count, rooms):
    """`rooms` has the least distance between two performers in each formation."""
    marks = read_marks(folder)
    plans = read_plans(folder, stage_width, marks)
    assert [len(plan) for plan in plans] == [performer_count] * len(rooms)
    for number, (plan, room) in enumerate(zip(plans, rooms), 1):
        points = [marks[number, mark] for mark in plan.values()]
        assert all(math.dist(a, b) >= room for a, b in itertools.combinations(points, 2))

    cards = [path for path in folder.glob("card-*.svg") if len(path.suffixes) == 1]
    assert len(cards) == performer_count
    for card in cards:
        pages = [card, *sorted(folder.glob(card.stem + ".*.svg"))]
        check_card([xml.parse(page).getroot() for page in pages], stage_width, marks, plans)
    return marks, plans


def run(show):
    subprocess.run([os.environ["PROGRAM"], show, "--out", "."], check=True, stdout=subprocess.DEVNULL)


def check_example():
    run(pathlib.Path(__file__).parent.parent / "examples" / "bracket.txt")
    for name, width in [("rehearsal-hall", 16000), ("town-hall", 12000), ("marae-ātea", 10000)]:
        marks, plans = check_stage(pathlib.Path(name), width, 20, [900, 900, 1000, 1000, 1500, 1100])
        assert (plans[0]["Hinewai"], plans[1]["Hinewai"], plans[5]["Tama"]) == ("A4", "A4", "A1")
        front_row = {performer for performer, mark in plans[4].items() if mark.startswith("A")}
        assert front_row == {"Aroha", "Marama", "Moana", "Te Ao", "Hinewai"}
        assert marks[5, plans[4]["Hinewai"]][0] == 0


def check_massed_group():
    lines = ["stage: Field", "size: 60 x 40"]
    for group in "ab":
        lines.append(f"performers {group}: " + ", ".join(f"<{group}&{n}>" for n in range(120)))
    for at, width in enumerate([20, 40, 12, 30, 24, 60, 10, 20]):
        lines += [f"item: Item {at}", "room: 0.85 x 1", "formation: Block"]
        lines += [f"row: {width} {'ab'[(row + at) % 2]}" for row in range(240 // width)]
    pathlib.Path("massed.txt").write_text("\n".join(lines))
    run("massed.txt")
    check_stage(pathlib.Path("field"), 60000, 240, [850] * 8)


check_example()
check_massed_group()
