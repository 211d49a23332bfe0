#!/usr/bin/env python3
"""Reads the saved sheets as people would, and checks that they agree and keep the rules.

It runs the built program, $PROGRAM, on the example, a lopsided show and a very large group,
and on the first and last of those with people away.
"""
import collections
import itertools
import math
import os
import pathlib
import re
import subprocess
import xml.etree.ElementTree as xml

SVG = "{http://www.w3.org/2000/svg}"
PAPER_ROUNDING = 0.03  # Millimetres. A position comes from a few numbers with two decimal places.
ANGLE_ROUNDING = math.radians(0.005)

# Shapes are told apart by their colours.
FLOOR, ROOM, SWING, TRAIL, OTHERS = "#faf6ee", "#eee5d5", "#c98b84", "#a89c92", "#cbc1b6"
INK, GUIDE, RED = "#221c1a", "#b9aea3", "#b3261e"

# What the show file asks for, in millimetres.
Stage = collections.namedtuple("Stage", "across deep margin")
Room = collections.namedtuple("Room", "across deep poi", defaults=[0])

# What a floor plan says. The maps give each performer's mark, its point, and whom it's kept for.
Plan = collections.namedtuple("Plan", "heading marks points kinds empty_marks")


def millimetres(pattern, text):
    found = re.search(r"([\d.]+) m " + pattern, text)
    return round(1000 * float(found[1])) if found else 0


def leftward(text):
    return millimetres("(to your )?left", text) - millimetres("(to your )?right", text)


def read_marks(folder):
    """Returns (left, back) for each formation's number and mark's name."""
    marks = {}
    for line in (folder / "tape-marks.txt").read_text("utf-8").splitlines():
        if found := re.fullmatch(r"([A-Z]+\d+) +([\d.]+ m )(.*?)  +([\d, ]+)", line):
            for number in found[4].split(", "):
                marks[int(number), found[1]] = (leftward(found[3]), millimetres("", found[2]))
    return marks


def shapes(parts, tag, **attributes):
    return [
        part for part in parts if part.tag == SVG + tag and attributes.items() <= part.attrib.items()
    ]


def numbers(shape, *names):
    return tuple(float(number) for name in names for number in re.findall(r"-?[\d.]+", shape.get(name)))


def circles(parts, **attributes):
    return [numbers(circle, "cx", "cy", "r") for circle in shapes(parts, "circle", **attributes)]


def rects(parts, **attributes):
    return [numbers(rect, "x", "y", "width", "height") for rect in shapes(parts, "rect", **attributes)]


def is_near(drawn, expected):
    return all(abs(a - b) < PAPER_ROUNDING for a, b in zip(drawn, expected))


def check_drawn(drawn, expected):
    """Checks that there's just one shape for each that's expected. A point stands for any circle on it."""
    assert len(drawn) == len(expected), (len(drawn), len(expected))
    left = sorted(drawn)
    for wanted in sorted(expected):
        found = next((shape for shape in left if is_near(shape, wanted)), None)
        assert found, f"nothing is drawn at {wanted}"
        left.remove(found)


class Picture:
    """A stage on paper, which has to be to scale, with its front edge toward the audience."""

    def __init__(self, parts, stage, from_audience):
        [(left, top, width, height)] = rects(parts, fill=FLOOR)
        self.scale = max(width, height) / max(stage.across, stage.deep)
        self.sign = 1 if from_audience else -1
        self.front = (left + width / 2, top + height if from_audience else top)
        assert is_near((width, height), (stage.across * self.scale, stage.deep * self.scale))
        for colour, line in [(INK, (left, self.front[1], width)), (GUIDE, (self.front[0], top, height))]:
            check_drawn([numbers(path, "d") for path in shapes(parts, "path", stroke=colour)], [line])

    def spot(self, point):
        scale = self.sign * self.scale
        return (self.front[0] + point[0] * scale, self.front[1] - point[1] * scale)

    def rect(self, middle, across, deep):
        (x, y), width, height = self.spot(middle), across * self.scale, deep * self.scale
        return (x - width / 2, y - height / 2, width, height)


def read_arrow(path):
    """Returns where an arrow's tail and tip are on the page."""
    assert re.fullmatch(r"translate\(\S+ \S+\) rotate\(\S+\)", path.get("transform"))
    x, y, degrees = numbers(path, "transform")
    shaft, length = map(float, re.match(r"M0 \S+H([\d.]+)V\S+L([\d.]+) 0L", path.get("d")).groups())
    assert shaft < length
    angle = math.radians(degrees)
    return (x, y), (x + length * math.cos(angle), y + length * math.sin(angle))


def check_arrows(paths, walks, radius, shortest):
    """Checks that each walk has an arrow from its start to the edge of the token at its end.

    A walk of less than `shortest` on paper has no room for one.
    """
    arrows = [read_arrow(path) for path in paths]
    for start, end in walks:
        length = math.dist(start, end)
        arrow = next((arrow for arrow in arrows if is_near(arrow[0], start)), None)
        if not arrow:
            assert length < shortest + PAPER_ROUNDING, f"there's no arrow from {start}"
            continue

        arrows.remove(arrow)
        short = length - math.dist(*arrow)
        assert radius <= short <= 1.25 * radius, f"the arrow from {start} stops {short} short of {end}"
        tip = [b + (a - b) * short / length for a, b in zip(start, end)]
        assert math.dist(arrow[1], tip) < PAPER_ROUNDING + length * ANGLE_ROUNDING, (arrow, end)
    assert not arrows, f"nobody walks along {arrows}"


def read_token(shape):
    """Returns the middle of a dot or a diamond."""
    if shape.tag == SVG + "circle":
        return numbers(shape, "cx", "cy")
    x, y, half, *sides = numbers(shape, "d")
    assert sides == [-half, half, half, -half, half]
    return (x + half, y)


def read_places(page, picture, points, radius):
    """Returns a map from each performer on a floor plan to their mark's name."""
    placed = {}
    for token, mark, tag in zip(page, page[1:], page[2:]):
        if tag.tag == SVG + "g":
            assert tag[0].text not in placed
            placed[tag[0].text] = mark.text
            x, y = picture.spot(points[mark.text])
            assert is_near(read_token(token), (x, y))

            # The mark is written on the token, and the name just below it.
            (mark_x, mark_y), (name_x, name_y) = numbers(mark, "x", "y"), numbers(tag[0], "x", "y")
            assert is_near((mark_x, name_x), (x, x))
            assert y < mark_y < y + radius < name_y < y + 2 * radius + PAPER_ROUNDING
    return placed


def read_empty_places(page, picture, points):
    """Returns the names of the marks that have an outline with "empty" in it."""
    empty = []
    for outline, mark, word in zip(page, page[1:], page[2:]):
        if word.text == "empty":
            [(x, y, width, height)] = rects([outline], fill="none")
            assert is_near((x + width / 2, y + height / 2), picture.spot(points[mark.text]))
            word_x, word_y = numbers(word, "x", "y")
            assert x < word_x < x + width and y < word_y < y + height
            empty.append(mark.text)
    return empty


def check_floor(page, picture, stage, room, points, filled):
    """Checks the margin, everyone's room and poi, and the distances that are written beside the rows."""
    inside = picture.rect((0, stage.deep / 2), stage.across - 2 * stage.margin, stage.deep - 2 * stage.margin)
    check_drawn(rects(page, stroke=GUIDE), [inside] if stage.margin else [])
    check_drawn(rects(page, fill=ROOM), [picture.rect(point, room.across, room.deep) for point in filled])
    swings = [(*picture.spot(point), room.poi * picture.scale) for point in filled if room.poi]
    check_drawn(circles(page, stroke=SWING), swings)

    labels = [text for text in shapes(page, "text") if re.fullmatch(r"[\d.]+ m", text.text)]
    backs = [millimetres("", label.text + " ") for label in labels]
    assert sorted(backs) == sorted({back for _, back in points})
    for label, back in zip(labels, backs):
        baseline, size = numbers(label, "y", "font-size")
        assert baseline - size < picture.spot((0, back))[1] < baseline


def read_kinds(page):
    """Returns what the legend says about each performer's token."""
    texts = shapes(page, "text")
    last_name = list(page).index(shapes(page, "g")[-1])
    legend = page[last_name + 1 : list(page).index(texts[-1])]
    kinds = {(token.tag, token.get("fill")): word.text for token, word in zip(legend[::2], legend[1::2])}
    assert 2 * len(kinds) == len(legend)
    return {
        tag[0].text: kinds[token.tag, token.get("fill")]
        for token, tag in zip(page, page[2:])
        if tag.tag == SVG + "g"
    }


def check_walk(text, pattern, walks):
    """Each walk is rounded to the millimetre, and what's printed to the centimetre."""
    printed = 1000 * float(re.search(pattern + r" ([\d.]+) m", text)[1])
    assert abs(printed - sum(math.dist(*walk) for walk in walks)) <= 5 + len(walks) / 2, text


def read_away_line(page, away):
    """Returns the one line that says who's away, or None if nobody is."""
    lines = [text for text in shapes(page, "text") if text.text.startswith("Away")]
    assert [line.text for line in lines] == (["Away: " + ", ".join(away)] if away else [])
    return lines[0] if away else None


def read_plans(folder, stage, rooms, marks, away):
    plans, before = [], {}
    for number, path in enumerate(sorted(folder.glob("plan-*.svg")), 1):
        page = xml.parse(path).getroot()
        picture = Picture(page, stage, from_audience=True)
        points = {mark: point for (used_in, mark), point in marks.items() if used_in == number}
        tokens = [token for token, tag in zip(page, page[2:]) if tag.tag == SVG + "g"]
        [radius] = {radius for _, _, radius in circles(tokens)}
        placed = read_places(page, picture, points, radius)
        empty = read_empty_places(page, picture, points)
        assert sorted([*placed.values(), *empty]) == sorted(points)
        assert len(empty) == len(away) and not set(away) & set(placed)
        read_away_line(page, away)

        room = rooms[number - 1]
        now = {name: points[mark] for name, mark in placed.items()}
        check_floor(page, picture, stage, room, points.values(), now.values())

        walks = [(picture.spot(before[name]), picture.spot(now[name])) for name in before]
        check_drawn(circles(page, fill=TRAIL), [start for start, _ in walks])
        check_arrows(shapes(page, "path", fill=TRAIL), walks, radius, shortest=1.55 * radius)
        heading, _, facts = (text.text for text in shapes(page, "text")[:3])
        assert f"Room for each {room.across / 1000:.2f} x {room.deep / 1000:.2f} m" in facts
        assert (f"Poi reach {room.poi / 1000:.2f} m" in facts) == (room.poi > 0)
        if before:
            check_walk(facts, "Total walk", [(before[name], now[name]) for name in before])
        plans.append(Plan(heading, placed, now, read_kinds(page), empty))
        before = now
    return plans


def read_panels(pages):
    """Returns the parts of each panel of a card. A panel begins with its border."""
    panels = []
    for page in pages:
        starts = [at for at, part in enumerate(page) if part.get("rx") == "2"]
        panels += [page[start:end] for start, end in zip(starts, starts[1:] + [len(page)])]
    return panels


def check_card_picture(panel, stage, everyone, before, point):
    picture = Picture(panel, stage, from_audience=False)
    check_drawn(circles(panel, fill=OTHERS), [picture.spot(other) for other in everyone])
    [(x, y, radius)] = circles(panel, fill=RED)
    assert is_near((x, y), picture.spot(point))

    walks = [(picture.spot(before), picture.spot(point))] if before else []
    check_drawn(circles(panel, stroke=RED), [start for start, _ in walks])
    check_arrows(shapes(panel, "path", fill=RED), walks, radius, shortest=3.9)


def neighbours(plan, name):
    """A row is listed from the performers' right to their left."""
    in_row = [other for other, point in plan.points.items() if point[1] == plan.points[name][1]]
    row = ["nobody", *sorted(in_row, key=plan.points.get), "nobody"]
    return f"Left: {row[row.index(name) + 1]} · Right: {row[row.index(name) - 1]}"


def mark_line(name, plan, usual):
    mark = plan.marks[name]
    parts = [f"Mark {mark}"]
    if plan.kinds[name] == "fixed place":
        [owner] = [other for other in usual.marks if usual.marks[other] == mark]
        parts.append("your fixed place" if owner == name else f"standing in for {owner}")
    if usual.marks[name] != mark:
        parts.append(f"usually {usual.marks[name]}")
    return ", ".join(parts)


def top_and_bottom(text):
    baseline, size = numbers(text, "y", "font-size")
    return (baseline - size, baseline + size / 4)


def check_card_page(page, away):
    """Checks that the lines above the panels are clear of them and each other, and inside the margins."""
    borders = shapes(page, "rect", rx="2")
    heading = shapes(page[: list(page).index(borders[0])], "text")
    rows = {(y, y + height) for _, y, _, height in rects(borders)}
    bands = sorted([(0, 9), *map(top_and_bottom, heading), *rows, (288, 297)])
    assert all(above[1] <= below[0] for above, below in zip(bands, bands[1:])), bands

    line = read_away_line(page, away)
    if away:
        x, size = numbers(line, "x", "font-size")
        assert line in heading and 9 <= x < x + 0.58 * size * len(line.text) <= 201


def check_card(pages, stage, plans, usual_plans, away):
    for page in pages:
        check_card_page(page, away)

    name = pages[0].find(SVG + "title").text
    panels = read_panels(pages)
    assert len(panels) == len(plans)

    before = None
    for panel, plan, usual in zip(panels, plans, usual_plans):
        heading, mark, position, move, beside = (text.text for text in shapes(panel, "text"))
        point = plan.points[name]
        assert (heading, mark) == (plan.heading, mark_line(name, plan, usual))
        assert point == (leftward(position), millimetres("from the front", position))
        assert beside == neighbours(plan, name)
        check_card_picture(panel, stage, plan.points.values(), before, point)
        if before in (None, point):
            assert move == ("Stay where you are" if before else "Start here")
        else:
            back = millimetres("back", move) - millimetres("forward", move)
            assert (before[0] + leftward(move), before[1] + back) == point
            check_walk(move, "Walk", [(before, point)])
        before = point
    return name


def check_stage(folder, stage, performer_count, rooms, away=(), usual_plans=None):
    """`rooms` has the room that each formation's item asks for. The count leaves out who's away."""
    marks = read_marks(folder)
    plans = read_plans(folder, stage, rooms, marks, away)
    assert [len(plan.marks) for plan in plans] == [performer_count] * len(rooms)
    for plan, room in zip(plans, rooms):
        points = plan.points.values()
        across, deep = max(room.across, 2 * room.poi), max(room.deep, 2 * room.poi)
        for a, b in itertools.combinations(points, 2):
            assert abs(a[0] - b[0]) >= across or abs(a[1] - b[1]) >= deep
        for left, back in points:
            assert abs(left) + across / 2 <= stage.across / 2 - stage.margin
            assert stage.margin + deep / 2 <= back <= stage.deep - stage.margin - deep / 2

    cards = [path for path in folder.glob("card-*.svg") if len(path.suffixes) == 1]
    assert len(cards) == performer_count
    owners = set()
    for card in cards:
        pages = [xml.parse(path).getroot() for path in [card, *sorted(folder.glob(card.stem + ".*.svg"))]]
        owners.add(check_card(pages, stage, plans, usual_plans or plans, away))
    assert all(set(plan.marks) == owners for plan in plans)
    return plans


def run(show, *options, out="."):
    return subprocess.check_output([os.environ["PROGRAM"], show, *options, "--out", out], encoding="utf-8")


def check_absence(show, name, stage, rooms, away, usual_plans):
    """Runs a show again without some people, and compares one stage's sheets with the usual ones."""
    printed = run(show, "--away", ", ".join(away), "--stage", name.replace("-", " "), out="away")
    folder = pathlib.Path("away", name)
    assert (folder / "tape-marks.txt").read_bytes() == pathlib.Path(name, "tape-marks.txt").read_bytes()
    plans = check_stage(folder, stage, len(usual_plans[0].marks) - len(away), rooms, away, usual_plans)

    assert re.findall("leave empty: (.*)", printed) == [", ".join(plan.empty_marks) for plan in plans]
    changed = [
        performer
        for performer in plans[0].marks
        if any(plan.marks[performer] != usual.marks[performer] for plan, usual in zip(plans, usual_plans))
    ]
    assert printed.endswith(f"Changed marks: {', '.join(changed)}\n")
    return plans


def check_example():
    example = pathlib.Path(__file__).parent.parent / "examples" / "bracket.txt"
    run(example)
    pathlib.Path("covered.txt").write_bytes(example.read_bytes() + b"understudy Tama: Wiremu, Pita")
    rooms = [Room(900, 1000)] * 2 + [Room(1000, 1100)] * 2 + [Room(1000, 1000, 750), Room(1100, 1200)]
    stages = {
        "rehearsal-hall": Stage(16000, 10000, 500),
        "town-hall": Stage(12000, 8000, 500),
        "marae-ātea": Stage(10000, 7000, 0),
    }
    for name, stage in stages.items():
        plans = check_stage(pathlib.Path(name), stage, 20, rooms)
        assert (plans[0].marks["Hinewai"], plans[1].marks["Hinewai"], plans[5].marks["Tama"]) == ("A4", "A4", "A1")
        front_row = {performer for performer, mark in plans[4].marks.items() if mark.startswith("A")}
        assert front_row == {"Aroha", "Marama", "Moana", "Te Ao", "Hinewai"}
        assert plans[4].points["Hinewai"][0] == 0
        kinds = [plans[4].kinds[performer] for performer in ("Hinewai", "Aroha", "Mere", "Tama")]
        assert kinds == ["fixed place", "long poi", "wāhine", "tāne"]
        assert [plan.heading for plan in plans] == [
            "1. Whakaeke: Wedge",
            "2. Whakaeke: Three rows",
            "3. Waiata-ā-ringa: Long rows",
            "4. Waiata-ā-ringa: Open windows",
            "5. Poi: Long poi forward",
            "6. Haka: Tāne forward",
        ]

        fewer = check_absence("covered.txt", name, stage, rooms, ["Hinewai", "Mere", "Tama", "Wiremu"], plans)
        assert "A4" in fewer[0].empty_marks and fewer[5].marks["Pita"] == "A1"


LOPSIDED = """
performers: Ana, Hemi, Kiri, Tama, Pita
stage: Wide
  size: 19 x 4.5
  margin: 0.35
stage: Deep
  size: 5.4 x 11
item: Poi
  room: 1.35 x 0.8
  poi: 0.55
  formation: Ana on her right
    row: Ana, 2 gaps
    row may fold: anyone, gap, 3 anyone, gap
  formation: Ana on her left
    row: 4 anyone
    row: gap
    row: gap, Ana
item: Haka
  room: 0.65 x 1.25
  formation: Ana in the middle
    row: 2 anyone, Ana, 2 anyone
"""


def check_lopsided_show():
    """Mirror images differ here, and one stage fills the page's width and the other its height."""
    pathlib.Path("lopsided.txt").write_text(LOPSIDED)
    run("lopsided.txt")
    rooms = [Room(1350, 800, 550)] * 2 + [Room(650, 1250)]
    for name, stage, route in [
        ("wide", Stage(19000, 4500, 350), [(-2700, 950), (1350, 3350), (0, 1600)]),
        ("deep", Stage(5400, 11000, 0), [(-1350, 1100), (675, 5500), (0, 1250)]),
    ]:
        plans = check_stage(pathlib.Path(name), stage, 5, rooms)
        assert [plan.points["Ana"] for plan in plans] == route


def check_massed_group():
    lines = ["stage: Field", "size: 60 x 40"]
    for group in "ab":
        lines.append(f"performers {group}: " + ", ".join(f"<{group}&{n}>" for n in range(120)))
    for at, width in enumerate([20, 40, 12, 30, 24, 60, 10, 20]):
        lines += [f"item: Item {at}", "room: 0.85 x 1", "formation: Block"]
        lines += [f"row: {width} {'ab'[(row + at) % 2]}" for row in range(240 // width)]
    pathlib.Path("massed.txt").write_text("\n".join(lines))
    run("massed.txt")
    stage, rooms = Stage(60000, 40000, 0), [Room(850, 1000)] * 8
    plans = check_stage(pathlib.Path("field"), stage, 240, rooms)
    check_absence("massed.txt", "field", stage, rooms, [f"<a&{n}>" for n in range(0, 120, 3)], plans)


check_example()
check_lopsided_show()
check_massed_group()
