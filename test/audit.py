#!/usr/bin/env python3
"""Runs the built program on many cards, and checks the rules on the SVGs that it writes."""
import json
import random
import re
import sys
import unicodedata
import xml.etree.ElementTree as ET
from collections import defaultdict
from pathlib import Path

from card_makers import (BRANCH_BEHIND_LEDGE, FALLEN_BRANCH, WIDE_GREETING, doubtful_ledge, low_card, parted,
                         random_card, roofed_card, shelf_card, tall_card)
from program import finish, run
from rules import COLUMN, audit, check_directions, floors_at, middle
from svg_reader import SVG, Piece


def check_bare_ledges():
    """A ledge gets a warning just if nothing rests on it when it's alone in a heavy fall. Neither the mix
    nor other scenery changes that, and a branch never gets one."""
    card = {"width": 120, "height": 120, "ground": 10, "branches": [], "mix": {"seeds": 200, "flakes": 300},
            "greeting": {"text": "Joy", "x": 45, "y": 40, "width": 30, "height": 20}}

    def catches(ledge):
        alone = {**card, "ledges": [ledge]}
        floors = [floors_at(alone, middle(column)) for column in range(1200 // COLUMN)]
        _, *groups = ET.fromstring(run(alone)).find(".//*[@id='pieces']")
        pieces = (Piece(group, defaultdict(int)) for group in groups)
        return any(floors[min(int(a[0] // COLUMN), len(floors) - 1)].get(a[1] + piece.half_thickness) == "ledges"
                   for piece in pieces for _, _, a, b in piece.steps if a == b and 0 <= a[0] <= 1200 and a[1] >= 0)

    ledges = [doubtful_ledge(random.Random(seed)) for seed in range(100)]
    bare = [index for index, ledge in enumerate(ledges) if not catches(ledge)]
    assert 20 < len(bare) < 80
    cover = [[-20, -20], [40, -20], [40, 130], [-20, 130]]
    for options in [], ["--counts"]:
        warnings = finish({**card, "mix": {}, "ledges": [*ledges, cover], "branches": ledges}, *options).stderr
        named = [int(index) for index in re.findall(r"ledges\[(\d+)\]", warnings)]
        assert named == [*bare, len(ledges)], f"wrong about {len(set(named) ^ {*bare, len(ledges)})} bare ledges"
        assert len(warnings.splitlines()) == len(named)


def check_every_character():
    """Each of Unicode's characters starts a line, ahead of a letter that reads the other way if it's one."""
    characters = [c for c in map(chr, range(sys.maxunicode + 1)) if c.isprintable()]
    text = "\n".join(c + ("a" if unicodedata.bidirectional(c) in ("R", "AL") else "א") for c in characters)
    svg = run({"greeting": {"text": text, "x": 0, "y": 0, "width": 800, "height": 500}, "mix": {}})
    lines = list(ET.fromstring(svg).iter(SVG + "text"))
    assert len(lines) == len(characters)
    check_directions(lines)


def check_examples():
    """The cards that come with the program shed, hold nothing back and get no warning."""
    examples = sorted((Path(__file__).parent.parent / "cards").glob("*.json"))
    assert examples
    for example in examples:
        card = json.loads(example.read_text())
        assert audit(card, run(card)) > 0, f"nothing in {example.name} is shed"
        assert " 0 held back" in run(card, "--counts"), f"{example.name} holds pieces back"
        assert not finish(card).stderr, f"{example.name} gets a warning"


def cards_to_audit():
    yield from [FALLEN_BRANCH, BRANCH_BEHIND_LEDGE, shelf_card(24), shelf_card(0)]
    yield from [parted(WIDE_GREETING, 150), parted(shelf_card(24), 1000), {**parted(WIDE_GREETING, 150), "loop": 45}]

    # Each of these once had a piece that stopped in mid-air.
    yield from (random_card(random.Random(seed)) for seed in (315, 509, 596, 897))

    # Each maker's first cards are audited as they are, fewer in parting air, and five in a loop.
    # Most of those loops are too short for the fall.
    makers = (random_card, 25, 8), (roofed_card, 12, 4), (tall_card, 6, 4), (low_card, 12, 4)
    for make_card, plain, in_parting_air in makers:
        cards = [make_card(random.Random(seed)) for seed in range(plain)]
        yield from cards
        yield from (parted(cards[i], [1000, 150, 40, 1][i % 4]) for i in range(in_parting_air))
        yield from ({**parted(cards[i], i % 2 * 150), "loop": loop} for i, loop in enumerate([2, 5, 9, 21, 7200]))


def main():
    check_every_character()
    check_bare_ledges()
    check_examples()
    for card in cards_to_audit():
        print(json.dumps(card))  # If the audit fails, the last card that was printed is the one.
        audit(card, run(card))


if __name__ == "__main__":
    main()
