#!/usr/bin/env python3
"""Reads the SVGs that the built program writes, as a viewer would, and checks the rules on them."""
import json
import random
import re
import sys
import unicodedata
import xml.etree.ElementTree as ET
from collections import defaultdict
from pathlib import Path

from program import finish, run
from rules import COLUMN, audit, check_directions, floors_at, middle
from svg_reader import SVG, Piece


def random_card(rng):
    """A small, crowded card, with a ledge on top of the greeting and jagged scenery around it."""
    width, height = rng.randint(150, 320), rng.randint(150, 260)
    left, top = rng.randint(0, width - 60), rng.randint(40, height - 60)
    right, bottom = left + 60, top + 30

    def jagged():
        x0, y0, x1, y1 = rng.choice([(-20, 0, left, height), (right, 0, width + 20, height),
                                     (0, -20, width, top), (0, bottom, width, height)])
        return [[rng.randint(x0, x1), rng.randint(y0, y1)] for _ in range(rng.randint(3, 6))]

    eave = rng.randint(0, 20)
    return {
        "width": width, "height": height, "ground": rng.randint(0, 30),
        "greeting": {"text": "<Joy> & \"peace\"", "x": left, "y": top, "width": 60, "height": 30},
        "ledges": [[[left - eave, top - 9], [right + eave, top - 9], [right, top], [left, top]], jagged()],
        "branches": [jagged(), jagged()],
        "mix": {"seeds": rng.randint(0, 60), "leaves": rng.randint(0, 200), "flakes": rng.randint(0, 500)},
        "wind": {"breeze": rng.randint(-40, 40), "gusts": rng.choice([0, 30, 80, 400])},
        "seconds": rng.choice([1, 8, 20]), "seed": rng.getrandbits(40),
    }


def roofed_card(rng):
    """A zigzag roof of any pitch that can hold a piece, in any wind."""
    ridge = [[x, 120 + i % 2 * rng.uniform(-40, 40)] for i, x in enumerate(range(20, 321, 50))]
    return {
        "width": 340, "height": 260, "ground": 10,
        "greeting": {"text": "Joy", "x": 0, "y": 240, "width": 20, "height": 10},
        "ledges": [ridge + [[x, y + 3] for x, y in reversed(ridge)]],
        "branches": [],
        "mix": {"seeds": 50, "leaves": 50, "flakes": 50},
        "wind": {"breeze": rng.choice([-300, -60, 0, 60, 300]), "gusts": rng.choice([0, 70, 1000])},
        "seed": rng.getrandbits(40),
    }


def tall_card(rng):
    """A low, wide greeting, so that many releases are struck out long after they were due."""
    return {
        "width": 210, "height": 900, "ground": 10, "seconds": 60,
        "greeting": {"text": "Joy", "x": 0, "y": 800, "width": 130, "height": 30},
        "ledges": [[[0, 60], [100, 60], [100, 70], [0, 70]]],
        "branches": [],
        "mix": {"leaves": 80, "flakes": 80},
        "wind": {"breeze": 0, "gusts": 20},
        "seed": rng.getrandbits(40),
    }


def low_card(rng):
    """A greeting on the ground under a shelf, and scenery beside it that a drift will bury."""
    width, height, depth = rng.randint(120, 260), rng.randint(90, 200), rng.choice([0, 5, 24])
    ground, left = height - depth, rng.choice([0, 2, 30])

    def slab():
        start, end = sorted(rng.sample(range(left + 30, width + 20), 2))
        first, last = (ground - rng.choice([0.1, 1, 3, 6, 10, 20]) for _ in range(2))
        return [[start, first], [end, last], [end, last + 2], [start, first + 2]]

    shelf = [[left - 8, ground - 36], [left + 38, ground - 36], [left + 30, ground - 30], [left, ground - 30]]
    return {
        "width": width, "height": height, "ground": depth,
        "greeting": {"text": "Joy", "x": left, "y": ground - 30, "width": 30, "height": 30},
        "ledges": [shelf, slab()],
        "branches": [slab(), slab()],
        "mix": {"seeds": rng.randint(0, 60), "leaves": rng.randint(0, 150), "flakes": rng.randint(0, 700)},
        "wind": {"breeze": rng.choice([-300, -40, 0, 40]), "gusts": rng.choice([0, 70, 400, 1000])},
        "seconds": rng.choice([1, 8, 20]), "seed": rng.getrandbits(40),
    }


def doubtful_ledge(rng):
    """A slab that may be too narrow, steep or thin, or too near the card's edge, the ground or the box."""
    width, thickness = rng.choice([2, 5, 7, 12]), rng.choice([0, 1, 2.8, 2.9, 6])
    rise = width * rng.choice([0, 0, 0, 0.8, -0.8, 0.9, -2])
    x, y = rng.choice([(rng.randint(-12, 2), 50), (rng.randint(110, 122), 50), (rng.randint(0, 25), 70),
                       (20, rng.choice([-1, 0, 1.1, 1.2, 3])), (20, rng.choice([109, 110, 111])),
                       (rng.randint(42, 66), 40 - thickness - max(rise, 0)), (rng.randint(42, 66), 60 - min(rise, 0))])
    return [[x, y], [x + width, y + rise], [x + width, y + rise + thickness], [x, y + thickness]]


def check_bare_ledges():
    """A ledge gets a warning just if nothing rests on it when it's alone in a heavy fall. Neither the mix
    nor other scenery changes that, and a branch never gets one."""
    card = {"width": 120, "height": 120, "ground": 10, "branches": [], "mix": {"seeds": 200, "flakes": 300},
            "greeting": {"text": "Joy", "x": 45, "y": 40, "width": 30, "height": 20}}

    def catches(ledge):
        alone = {**card, "ledges": [ledge]}
        floors = [floors_at(alone, middle(column)) for column in range(1200 // COLUMN)]
        _, *groups = ET.fromstring(run(alone)).find(".//*[@id='pieces']")
        pieces = (Piece(group, defaultdict(int)) for group in groups)
        return any(floors[min(int(a[0] // COLUMN), len(floors) - 1)].get(a[1] + piece.half_thickness) == "ledges"
                   for piece in pieces for _, _, a, b in piece.steps if a == b and 0 <= a[0] <= 1200 and a[1] >= 0)

    ledges = [doubtful_ledge(random.Random(seed)) for seed in range(100)]
    bare = [index for index, ledge in enumerate(ledges) if not catches(ledge)]
    assert 20 < len(bare) < 80
    cover = [[-20, -20], [40, -20], [40, 130], [-20, 130]]
    for options in [], ["--counts"]:
        warnings = finish({**card, "mix": {}, "ledges": [*ledges, cover], "branches": ledges}, *options).stderr
        named = [int(index) for index in re.findall(r"ledges\[(\d+)\]", warnings)]
        assert named == [*bare, len(ledges)], f"wrong about {len(set(named) ^ {*bare, len(ledges)})} bare ledges"
        assert len(warnings.splitlines()) == len(named)


def shelf_card(depth):
    top = 240 - depth
    return {
        "width": 400, "height": 300, "ground": depth, "theme": "night", "mix": {"flakes": 2000},
        "greeting": {"text": "Noel", "x": 140, "y": top, "width": 120, "height": 60},
        "ledges": [[[120, top - 10], [280, top - 10], [280, top], [120, top]]], "branches": [],
    }


FALLEN_BRANCH = {
    "width": 800, "height": 560, "ground": 24, "theme": "night", "mix": {"flakes": 3000},
    "greeting": {"text": "Happy holidays", "x": 250, "y": 150, "width": 300, "height": 100},
    "ledges": [], "branches": [[[0, 530], [800, 530], [800, 538], [0, 538]]],
}

WIDE_GREETING = {
    "width": 800, "height": 560, "ground": 24, "theme": "night", "mix": {"flakes": 1500},
    "greeting": {"text": "Happy holidays\nfrom all of us", "x": 150, "y": 180, "width": 500, "height": 140},
    "ledges": [[[300, 460], [500, 460], [500, 472], [300, 472]]], "branches": [],
}


def parted(card, around):
    return {**card, "wind": {**card.get("wind", {}), "around": around}}


def expect_fault(complaint, card, svg):
    try:
        audit(card, svg)
    except AssertionError as fault:
        assert complaint in str(fault), f"expected {complaint!r}, but got {fault!r}"
    else:
        raise AssertionError(f"the audit missed a fault: {complaint}")


def check_the_audit():
    """Spoils a good SVG in one way at a time, to show that the audit would notice."""
    card = {
        "width": 210, "height": 200, "ground": 20, "seconds": 4, "loop": 15, "branches": [],
        "greeting": {"text": "Hi", "x": 160, "y": 20, "width": 40, "height": 20},
        "ledges": [[[0, 100], [70, 100], [70, 110], [0, 110]], [[28, 110], [38, 110], [38, 180], [28, 180]]],
        "mix": {"leaves": 4, "flakes": 30},
    }
    svg = run(card)
    audit(card, svg)
    for complaint, pattern, replacement in [
        ("still picture", r"translate\(.*?\)", "translate(1800 300)"),
        ("still picture", r"rotate\((.*?)\)", r"rotate(\1 900 900)"),
        ("is stretched", r'(type="scale" values=")1', r"\g<1>3"),
        ("is shifted", r"id='pieces'", "id='pieces' transform='translate(90 0)'"),
        ("is shifted", r'scale\(10\)', "translate(90 0) scale(10)"),
        ("is mistimed", r'repeatCount="indefinite"', 'repeatCount="1"'),
        ("fades wrongly", r'keyTimes=".*?"', 'keyTimes="0;.5;1"'),
        ("scenery differs", r"700,1000", "700,990"),
        ("lettering is out of place", r'<text x="[\d.]+"', '<text x="150"'),
        ("lettering is out of place", r'(<text x="[\d.]+") y="[\d.]+"', r'\1 y="39"'),
        ("reads wrongly", r'direction="ltr"', 'direction="rtl"'),
        ("lettering is small", r'font-size=".*?" textLength=".*?"', 'font-size=".9" textLength=".9"'),
    ]:
        expect_fault(complaint, card, re.sub(pattern, replacement, svg, count=1))

    def with_flakes(*places):
        """The same card, with only these flakes, which come to rest in the first second."""
        length = re.search(r'dur=".*?"', svg)[0]
        flakes = "".join(
            f"<g transform='translate({x} {y})'><animateTransform attributeName='transform' type='translate' "
            f"values='{x} -50;{x} {y};{x} {y}' keyTimes='0;.05;1' {length} repeatCount='indefinite'/>"
            f"<use href='#puff' fill='#fff' transform='scale(0.5)'/></g>" for x, y in places)
        return re.sub(r"(<animate .*?/>).*(</g>\s*<g id=.greeting)", rf"\1{flakes}\2", svg, flags=re.S)

    # The first of these is well supported, and only differs from what --counts says.
    expect_fault("miscounted", card, with_flakes((105, 987), (110, 961), (1000, 1787)))
    expect_fault("is mistimed", {**card, "loop": 60}, svg)
    late = re.sub(r'dur=".*?"', 'dur="10s"', with_flakes((105, 987))).replace("0;.05;1", "0;.91;1")
    expect_fault("fades in the air", {**card, "loop": 10}, late)
    expect_fault("floats", card, with_flakes((105, 1113)))  # hanging under the ledge
    expect_fault("floats", card, with_flakes((105, 1087)))  # lying on its underside
    expect_fault("floats", card, with_flakes((315, 1087)))  # on the post's top, which the ledge covers
    expect_fault("floats", card, with_flakes((390, 1400)))  # on the post's side
    expect_fault("floats", card, with_flakes((720, 987)))  # past the ledge's end
    expect_fault("floats", card, with_flakes((105, 987), (105, 960)))  # a hair above another
    specks = with_flakes((105, 987)).replace('r="99"', 'r="99" fill="none"').replace('r="74"', 'r="9"')
    expect_fault("drawn in mid-air", card, specks)
    expect_fault("sinks", card, with_flakes((1000, 1801)))
    expect_fault("sinks", card, with_flakes((1000, 2100)))  # out by the bottom
    expect_fault("falls through", card, with_flakes((175, 1787)))
    expect_fault("share a seat", card, with_flakes((105, 987), (110, 987)))
    expect_fault("share a seat", card, with_flakes((1000, 1787), (1005, 1787)))  # though neither was shed
    expect_fault("too steep", card, with_flakes((1000, 1787), (1000, 1761), (1000, 1735)))
    expect_fault("too steep", card, with_flakes((600, 987), (670, 987), (670, 961), (670, 935)))  # at the end


def check_every_character():
    """Each of Unicode's characters starts a line, ahead of a letter that reads the other way if it's one."""
    characters = [c for c in map(chr, range(sys.maxunicode + 1)) if c.isprintable()]
    text = "\n".join(c + ("a" if unicodedata.bidirectional(c) in ("R", "AL") else "א") for c in characters)
    svg = run({"greeting": {"text": text, "x": 0, "y": 0, "width": 800, "height": 500}, "mix": {}})
    lines = list(ET.fromstring(svg).iter(SVG + "text"))
    assert len(lines) == len(characters)
    check_directions(lines)


check_the_audit()
check_every_character()
check_bare_ledges()
examples = sorted((Path(__file__).parent.parent / "cards").glob("*.json"))
assert examples
for example in examples:
    card = json.loads(example.read_text())
    assert audit(card, run(card)) > 0, f"nothing in {example.name} is shed"
    assert " 0 held back" in run(card, "--counts"), f"{example.name} holds pieces back"
    assert not finish(card).stderr, f"{example.name} gets a warning"

for card in FALLEN_BRANCH, shelf_card(24), shelf_card(0):
    audit(card, run(card))

# The last four once had a piece that stopped in mid-air.
for seed in [*range(25), 315, 509, 596, 897]:
    print("random card", seed)
    card = random_card(random.Random(seed))
    audit(card, run(card))

for make_card, count in (roofed_card, 12), (tall_card, 6), (low_card, 12):
    for seed in range(count):
        print(make_card.__name__, seed)
        card = make_card(random.Random(seed))
        audit(card, run(card))

for card in parted(WIDE_GREETING, 150), parted(shelf_card(24), 1000):
    audit(card, run(card))

for make_card, count in (random_card, 8), (roofed_card, 4), (tall_card, 4), (low_card, 4):
    for seed in range(count):
        print(make_card.__name__, seed, "in parting air")
        card = parted(make_card(random.Random(seed)), [1000, 150, 40, 1][seed % 4])
        audit(card, run(card))

card = {**parted(WIDE_GREETING, 150), "loop": 45}
audit(card, run(card))

# Most of these loops are too short for the fall.
for make_card in random_card, roofed_card, tall_card, low_card:
    for seed, loop in enumerate([2, 5, 9, 21, 7200]):
        print(make_card.__name__, seed, "in a loop of", loop)
        card = {**parted(make_card(random.Random(seed)), seed % 2 * 150), "loop": loop}
        audit(card, run(card))
